// What a reload does to an evening.
import json
import test_tabs { BrowserTab, becomes_true, css }
import ../driver {
  gauges, listed, open_game, open_old_heat_wave, open_old_priced_day, play_a_day, prices_shown,
  resume, set_plan, set_prices,
}
import ../rules/helpers { flat_plan, season_after }
import ../rules/plan { Plan }
import ../rules/season { Season }

with test_tabs

test "an evening comes back after each reload, and is counted once" {
  set_time_limit(120s)
  tab = open_game()
  play_a_day(tab)
  for _ in 0..3 {
    tab.reload()
    expect tab.texts(css("aside h3 span")) == ["19", "37", "164", "220"]
    expect tab.is_visible("Day 1 of 10") and tab.is_visible("₺241 to spend")
  }

  tab.click("Next morning")
  tab.reload()
  expect tab.is_visible("Day 2 of 10") and tab.count(css(".ledger tbody tr")) == 1
  play_a_day(tab)
  saved = tab.stored(:local, "season") else panic("the day was saved")
  expect json.try_decode<Season>(saved) == season_after(2, Plan {}, [])
}

// The report, the chart and the list, and at several moments the gauges and someone's story.
fn evening_in(tab: BrowserTab) -> List<Text> {
  var shown = tab.texts(css("aside")) + listed(tab, "tr")
  for outline in ["path.crowd", "path.line"] {
    shown.push(tab.attribute(css(outline), "d") else panic("there's no outline"))
  }

  for moment in [100, 300, 700, 1100] {
    tab.type("Replay time", "{moment}")
    tab.press_in("Play", "n")
    shown += gauges(tab) + tab.texts(css(".portrait"))
    tab.click("Stop following")
  }

  shown
}

test "all of an evening is as it was, though the plan changed during the day and since" {
  set_time_limit(180s)
  tab = open_game()
  tab.click("Open the stall")
  tab.click("4×")
  for (hour, count, price) in [("12:", 0, 30), ("15:", 6, 5)] {
    expect becomes_true(20s, () => gauges(tab)[0].starts_with(hour))
    set_plan(tab, [count; 5])
    set_prices(tab, [price; 5])
  }

  tab.click("Skip to evening")
  played = evening_in(tab)
  tab.store(:local, "plan", json.encode(flat_plan(1)))
  tab.reload()
  expect evening_in(tab) == played
}

test "the evening's advice stays as it was, if it can still be followed under a later plan" {
  tab = resume(season_after(2, flat_plan(0), []))
  set_plan(tab, [6, 0, 0, 0, 0])
  play_a_day(tab)
  given = tab.texts(css(".advice"))
  tab.store(:local, "plan", json.encode(Plan {}))
  tab.reload()
  expect given.size == 1 and tab.texts(css(".advice")) == given
}

test "an evening lasts until the player moves on, in any way and in any tab" {
  set_time_limit(120s)
  (first, second) = (open_game(), open_game())
  second.click("Open the stall")
  play_a_day(first)

  // The second tab has been sent on to the morning, but not by the player.
  first.reload()
  expect first.is_visible("You took ₺241") and second.is_visible("Market day")
  match each(0..4) {
    0 => second.click("Buy Upside Down for ₺120")
    1 => second.click("Open the stall")
    2 => for label in ["New season", "Start over"] { second.click(label) }
    else => {
      second.reload()
      second.click("Next morning")
    }
  }

  first.reload()
  expect first.is_visible("Open the stall") and not first.is_visible("You took ₺241")
}

test "leaving the evening in one tab doesn't call off the next day in another" {
  set_time_limit(120s)
  (first, second) = (open_game(), open_game())
  play_a_day(first)
  second.click("Open the stall")
  first.click("Next morning")
  second.click("Skip to evening")
  first.reload()
  expect first.is_visible("Day 2 of 10") and first.is_visible("You took ₺181")
}

test "an evening, a plan and a best that were saved before there were prices all come back" {
  set_time_limit(120s)
  tab = open_old_heat_wave()
  expect tab.is_visible("You took ₺1,038") and tab.is_visible("49 cones, and ₺548 in tips")
  expect tab.texts(css(".sales li")) == ["49 at ₺10"] and gauges(tab)[5] == "₺10"
  expect tab.is_visible("Many found the line full. A crowd this keen would pay more.")
  expect tab.texts(css("aside h3 span")) == ["49", "182", "119", "350"]
  expect tab.texts(css(".reasons span"))
    == ["27", "22", "9", "83", "17", "63", "10", "66", "9", "9", "35"]
  tab.click("Next morning")
  expect tab.is_visible("Day 8 of 10") and tab.texts(css(".best")) == ["Best season: ₺740"]
  expect tab.texts(css(".order b")) == ["5 tricks", "2 tricks", "1 trick", "1 trick", "1 trick"]
  expect prices_shown(tab) == ["₺10"; 5]
}

test "an evening, a plan and a best from before anyone could be sent away all come back" {
  set_time_limit(120s)
  tab = open_old_priced_day()
  expect tab.is_visible("You took ₺239") and tab.is_visible("26 cones, and ₺77 in tips")
  expect tab.texts(css("aside h3 span")) == ["26", "29", "165", "220"]
  expect tab.texts(css(".reasons span")) == ["18", "8", "8", "10", "2", "3", "6", "118", "6", "41"]
  tab.click("Next morning")
  expect tab.is_visible("Day 2 of 10") and tab.texts(css(".best")) == ["Best season: ₺740"]
  expect prices_shown(tab) == ["₺10", "₺9", "₺7", "₺5", "₺5"]
}
