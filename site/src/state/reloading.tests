// What a reload keeps.
import json
import test_tabs { BrowserTab, becomes_true, css, wait }
import ../driver { gauges, listed, open_game, play_a_day, set_prices, set_tricks, totals }
import ../rules/helpers { flat_plan, season_after }
import ../rules/plan { Plan }
import ../rules/season { Season }

with test_tabs

test "a reload keeps a finished day, and starts an unfinished one again" {
  tab = open_game()
  play_a_day(tab)
  expect tab.is_visible("Day 1 of 10")
  tab.reload()
  tab.click("Next morning")
  tab.click("Open the stall")
  wait(3s)
  tab.reload()
  expect tab.is_visible("Day 2 of 10") and tab.is_visible("₺241 to spend")
}

test "the page plays and saves the very season that the rules do, across reloads" {
  set_time_limit(120s)
  tab = open_game()
  play_a_day(tab)
  tab.reload()
  tab.click("Next morning")
  tab.click("Buy Upside Down for ₺120")
  tab.reload()
  play_a_day(tab)
  saved = tab.stored(:local, "season") else panic("the day was saved")
  expect json.try_decode<Season>(saved) == season_after(2, Plan {}, [:trick(:flip)])
}

test "an evening comes back after each reload, and is counted once" {
  set_time_limit(120s)
  tab = open_game()
  play_a_day(tab)
  for _ in 0..3 {
    tab.reload()
    expect totals(tab) == ["You took ₺241", "19", "37", "164", "220"]
    expect tab.is_visible("Day 1 of 10") and tab.is_visible("₺241 to spend")
  }

  tab.click("Next morning")
  tab.reload()
  expect tab.is_visible("Day 2 of 10") and tab.count(css(".ledger tbody tr")) == 1
  play_a_day(tab)
  saved = tab.stored(:local, "season") else panic("the day was saved")
  expect json.try_decode<Season>(saved) == season_after(2, Plan {}, [])
}

// The report, the chart and the list, and at several moments the gauges and someone's story.
fn evening_in(tab: BrowserTab) -> List<Text> {
  var shown = tab.texts(css("aside")) + listed(tab, "tr")
  for outline in ["path.crowd", "path.line"] {
    shown.push(tab.attribute(css(outline), "d") else panic("there's no outline"))
  }

  for moment in [100, 300, 700, 1100] {
    tab.type("Replay time", "{moment}")
    tab.press_in("Play", "n")
    shown += gauges(tab) + tab.texts(css(".portrait"))
    tab.click("Stop following")
  }

  shown
}

test "all of an evening is as it was, though the plan changed during the day and since" {
  set_time_limit(180s)
  tab = open_game()
  tab.click("Open the stall")
  tab.click("4×")
  for (hour, count, price) in [("12:", 0, 30), ("15:", 6, 5)] {
    expect becomes_true(20s, () => gauges(tab)[0].starts_with(hour))
    set_tricks(tab, [count; 5])
    set_prices(tab, [price; 5])
  }

  tab.click("Skip to evening")
  played = evening_in(tab)
  tab.store(:local, "plan", json.encode(flat_plan(1)))
  tab.reload()
  expect evening_in(tab) == played
}
