// The saves of the game's earlier versions still load.
import json
import test_tabs { BrowserTab, css }
import ../driver { gauges, one_day_save, open_game, play_a_day, prices_shown, ten_day_save, totals }
import ../rules/helpers { season_after }
import ../rules/plan { Plan }
import ../rules/season { Season }

with test_tabs

test "a season that the first version saved opens on its next morning, and goes on whole" {
  tab = open_game(season: one_day_save)
  expect tab.is_visible("Market day") and tab.is_visible("₺241 to spend")
  play_a_day(tab)
  saved = tab.stored(:local, "season") else panic("the day was saved")
  expect json.try_decode<Season>(saved) == season_after(2, Plan {}, [])
}

test "a finished season that the first version saved opens on its farewell" {
  tab = open_game(season: ten_day_save)
  expect tab.is_visible("Summer is over, Apprentice") and tab.is_visible("₺740 to spend")
  expect tab.count(css(".ledger tbody tr")) == 10
}

// Each file of an evening keeps its plan just once, where the save had it for every tick.
fn open_old_evening(season: Str, evening: Str, plan: Str, ticks: Int) -> BrowserTab {
  in_full = evening.replace(plan, List.filled(ticks, plan).join(","))
  open_game(season: season, plan: plan, evening: in_full, best: "740")
}

// The last version without prices wrote these, after seven days of shopping. The evening had one
// plan for all of its 1,622 ticks.
const heat_wave_season: Str = embed "old_saves/heat_wave_season.json"
const heat_wave_evening: Str = embed "old_saves/heat_wave_evening.json"
const priceless_plan = `{"counts":[5,2,1,1,1]}`

test "an evening, a plan and a best that were saved before there were prices all come back" {
  set_time_limit(120s)
  tab = open_old_evening(heat_wave_season, heat_wave_evening, priceless_plan, 1622)
  expect totals(tab) == ["You took ₺1,038", "49", "182", "119", "350"]
  expect tab.is_visible("49 cones, and ₺548 in tips")
  expect tab.texts(css(".sales li")) == ["49 at ₺10"] and gauges(tab)[5] == "₺10"
  expect tab.is_visible("Many found the line full. A crowd this keen would pay more.")
  expect tab.texts(css(".reasons span"))
    == ["27", "22", "9", "83", "17", "63", "10", "66", "9", "9", "35"]
  tab.click("Next morning")
  expect tab.is_visible("Day 8 of 10") and tab.texts(css(".best")) == ["Best season: ₺740"]
  expect tab.texts(css(".order b")) == ["5 tricks", "2 tricks", "1 trick", "1 trick", "1 trick"]
  expect prices_shown(tab) == ["₺10"; 5]
}

// The last version in which nobody could be sent away wrote these, after the first day. That had
// one plan for all of its 1,439 ticks.
const priced_season: Str = embed "old_saves/priced_season.json"
const priced_evening: Str = embed "old_saves/priced_evening.json"
const priced_plan = `{"counts":[5,2,1,1,1],"prices":[10,9,7,5,5]}`

test "an evening, a plan and a best from before anyone could be sent away all come back" {
  set_time_limit(120s)
  tab = open_old_evening(priced_season, priced_evening, priced_plan, 1439)
  expect totals(tab) == ["You took ₺239", "26", "29", "165", "220"]
  expect tab.is_visible("26 cones, and ₺77 in tips")
  expect tab.texts(css(".reasons span")) == ["18", "8", "8", "10", "2", "3", "6", "118", "6", "41"]
  tab.click("Next morning")
  expect tab.is_visible("Day 2 of 10") and tab.texts(css(".best")) == ["Best season: ₺740"]
  expect prices_shown(tab) == ["₺10", "₺9", "₺7", "₺5", "₺5"]
}
