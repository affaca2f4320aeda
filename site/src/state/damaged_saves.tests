// Saves that can't be read or written, and the warning of a lost season.
import json
import test_tabs { css, wait }
import ../driver { one_day_save, open_game, play_a_day, prices_shown, set_tricks }
import ../rules/helpers { tapered_plan, tapered_tricks }

with test_tabs

const loss_warning = "Your saved season couldn't be read, so this is a new one."

test "a save whose visitors don't add up is refused, and the page says so until the stall opens" {
  set_time_limit(120s)
  tab = open_game()
  expect not tab.is_visible(loss_warning)
  play_a_day(tab)
  tab.click("Next morning")
  saved = tab.stored(:local, "season") else panic("the day was saved")
  tab.store(:local, "season", saved.replace(`"passed":164`, `"passed":163`))
  tab.reload()
  expect tab.is_visible("Day 1 of 10") and tab.is_visible("₺0 to spend")
  tab.set_frame_rate(1)
  wait(1m)
  expect tab.is_visible(loss_warning)
  tab.click("Open the stall")
  expect not tab.is_visible(loss_warning)
  tab.click("Skip to evening")
  tab.reload()
  expect tab.is_visible("₺241 to spend") and not tab.is_visible(loss_warning)
}

test "a save that has spent more than it took is refused" {
  tab = open_game()
  play_a_day(tab)
  saved = tab.stored(:local, "season") else panic("the day was saved")
  tab.store(:local, "season", saved.replace(`"spent":0`, `"spent":242`))
  tab.reload()
  expect tab.is_visible("Day 1 of 10") and tab.is_visible("₺0 to spend")
}

test "any save that can't be read is reported in every tab, until that's dismissed" {
  set_time_limit(120s)
  damaged = each(
    "",
    "not JSON",
    "null",
    Text(one_day_save[..500]),
    one_day_save.replace(`"spent":0`, `"spent":242`),
    one_day_save.replace("short", "golden"),
  )
  (first, second) = (open_game(season: damaged), open_game())
  first.reload()
  expect first.is_visible(loss_warning) and second.is_visible(loss_warning)
  first.click("Dismiss")
  expect not first.is_visible(loss_warning) and not second.is_visible(loss_warning)
  first.reload()
  expect first.is_visible("₺0 to spend") and not first.is_visible(loss_warning)
}

test "the new season that a lost one forces keeps the plan's prices" {
  tab = open_game(season: "not JSON", plan: json.encode(tapered_plan([8, 9, 10, 12, 14])))
  tab.click("Dismiss")
  expect prices_shown(tab) == ["₺8", "₺9", "₺10", "₺12", "₺14"]
}

test "a damaged evening or plan costs just that, and isn't reported as a lost season" {
  set_time_limit(120s)
  (key, tricks): (Str, List<Text>) = each(
    ("evening", ["5 tricks", "2 tricks", "1 trick", "1 trick", "1 trick"]),
    ("plan", ["4 tricks", "3 tricks", "3 tricks", "2 tricks", "2 tricks"]),
  )
  tab = open_game()
  set_tricks(tab, tapered_tricks)
  play_a_day(tab)
  tab.store(:local, key, "not JSON", is_heard: false)
  tab.reload()
  if key == "plan" {
    expect tab.is_visible("You took ₺314") and not tab.is_visible(loss_warning)
    tab.click("Next morning")
  }

  expect tab.is_visible("Day 2 of 10") and tab.is_visible("Open the stall")
  expect tab.is_visible("₺314 to spend") and tab.count(css(".ledger tbody tr")) == 1
  expect tab.texts(css(".order b")) == tricks and not tab.is_visible(loss_warning)
}

test "starting over doesn't take down the warning of a lost season, and opening the stall does" {
  tab = open_game(season: "not JSON")
  if each(true, false) {
    tab.click("New season")
    tab.click("Start over")
  }

  tab.reload()
  expect tab.is_visible(loss_warning)
  tab.click("Open the stall")
  tab.reload()
  expect not tab.is_visible(loss_warning)
}

test "dismissing the warning in a tab that slept doesn't erase what another has played since" {
  tab = open_game(season: "not JSON")
  tab.store(:local, "season", one_day_save, is_heard: false)
  tab.click("Dismiss")
  tab.reload()
  expect tab.is_visible("₺241 to spend")
}

test "a tab that still has its season when the save is damaged loses nothing, and doesn't say so" {
  tab = open_game(season: one_day_save)
  tab.store(:local, "season", "not JSON")
  expect tab.is_visible("₺241 to spend") and not tab.is_visible(loss_warning)
  tab.click("Buy Upside Down for ₺120")
  tab.reload()
  expect tab.is_visible("₺121 to spend") and not tab.is_visible(loss_warning)
}

test "the game goes on when it can't be saved" {
  tab = if each(false, true) { open_game(season: "not JSON") } else { open_game() }
  tab.set_storage_full(true)
  play_a_day(tab)
  tab.click("Next morning")
  tab.click("Buy Upside Down for ₺120")
  expect tab.is_visible("Day 2 of 10") and tab.is_visible("₺121 to spend")
  expect not tab.is_visible(loss_warning)
}
