// Two tabs that share one save.
import json
import test_tabs { becomes_true, css, wait }
import ../driver { one_day_save, open_game, play_a_day }
import ../rules/season { Season }

with test_tabs

test "two tabs can't both bank the same day" {
  (first, second) = (open_game(), open_game())
  second.click("Open the stall")
  play_a_day(first)
  expect second.is_visible("The season has moved on in another tab.")
  expect second.is_visible("Market day") and second.is_visible("₺241 to spend")
}

test "two tabs that play the same day side by side bank it once" {
  set_time_limit(120s)
  tabs = [open_game(), open_game()]
  for tab in tabs {
    tab.click("Open the stall")
    tab.click("4×")
  }

  expect becomes_true(40s, () => tabs.any(tab => tab.count(css(".takings")) == 1))
  wait(2s)
  tabs[0].reload()
  tabs[0].click("Next morning")
  for tab in tabs {
    tab.reload()
    expect tab.texts(css(".ledger tbody tr")) == ["1 Opening day 19 37 164 220 ₺241"]
  }
}

test "two tabs share one purse, and a purchase in one calls off the other's day" {
  first = open_game()
  play_a_day(first)
  first.click("Next morning")
  second = open_game()
  second.click("Open the stall")
  first.click("Buy Upside Down for ₺120")
  expect second.is_visible("Open the stall") and second.is_visible("₺121 to spend")
  expect second.is_disabled("Buy Long paddle for ₺150")
}

// Both seasons are on their first day, so the ledger alone wouldn't refuse it.
test "a day from an abandoned season isn't banked in the new one" {
  (first, second) = (open_game(), open_game())
  second.click("Open the stall")
  first.click("New season")
  first.click("Start over")
  expect second.is_visible("Open the stall") and not second.is_visible("Skip to evening")
  expect second.is_visible("Day 1 of 10") and second.is_visible("₺0 to spend")
}

test "a paused day is called off when another tab starts over" {
  (first, second) = (open_game(), open_game())
  first.click("Open the stall")
  first.click("Pause")
  second.click("New season")
  second.click("Start over")
  for tab in [first, second] {
    expect tab.is_visible("Open the stall") and not tab.is_visible("Skip to evening")
    expect tab.is_visible("Day 1 of 10") and tab.is_visible("₺0 to spend")
    expect tab.count(css(".ledger")) == 0
  }
}

test "a tab that slept through the start of a new season can't bank its day there" {
  tab = open_game()
  tab.click("Open the stall")
  tab.store(:local, "season", json.encode(Season(4)), is_heard: false)
  tab.click("Skip to evening")
  expect tab.texts(css(".purse")) == ["₺0 to spend"] and tab.is_visible("Open the stall")
  expect tab.stored(:local, "season") == json.encode(Season(4))
}

// The save has changed, but not in its people or its kit, so the day still belongs to it.
test "a tab that slept through a change to the save banks its day there, and goes on to the morning" {
  tab = open_game(season: one_day_save)
  tab.click("Open the stall")
  tab.store(:local, "season", one_day_save.replace(`"spent":0`, `"spent":1`), is_heard: false)
  tab.click("Skip to evening")
  expect tab.is_visible("The season has moved on in another tab.")
  expect tab.is_visible("Day 3 of 10") and tab.is_visible("₺421 to spend")
  expect tab.is_visible("Open the stall") and tab.count(css(".gauges")) == 0
}

test "an evening lasts until the player moves on, in any way and in any tab" {
  set_time_limit(120s)
  (first, second) = (open_game(), open_game())
  second.click("Open the stall")
  play_a_day(first)

  // The second tab has been sent on to the morning, but not by the player.
  first.reload()
  expect first.is_visible("You took ₺241") and second.is_visible("Market day")
  match each(0..4) {
    0 => second.click("Buy Upside Down for ₺120")
    1 => second.click("Open the stall")
    2 => for label in ["New season", "Start over"] { second.click(label) }
    else => {
      second.reload()
      second.click("Next morning")
    }
  }

  first.reload()
  expect first.is_visible("Open the stall") and not first.is_visible("You took ₺241")
}

test "a tab that's showing the evening keeps it when another goes on to the morning" {
  set_time_limit(120s)
  first = open_game()
  play_a_day(first)
  second = open_game()
  second.click("Next morning")
  expect first.is_visible("You took ₺241") and second.is_visible("Market day")
}

test "leaving the evening in one tab doesn't call off the next day in another" {
  set_time_limit(120s)
  (first, second) = (open_game(), open_game())
  play_a_day(first)
  second.click("Open the stall")
  first.click("Next morning")
  second.click("Skip to evening")
  first.reload()
  expect first.is_visible("Day 2 of 10") and first.is_visible("You took ₺181")
}
