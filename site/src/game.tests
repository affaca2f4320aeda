// What a reload does to an evening.
import json
import test_tabs { css }
import ./driver { open_game, play_a_day }
import ./rules/helpers { season_after }

with test_tabs

test "an evening comes back after each reload, and is counted once" {
  set_time_limit(120s)
  tab = open_game()
  play_a_day(tab)
  for _ in 0..3 {
    tab.reload()
    expect tab.texts(css("aside h3 span")) == ["19", "37", "164", "220"]
    expect tab.is_visible("Day 1 of 10") and tab.is_visible("₺241 to spend")
  }

  tab.click("Next morning")
  tab.reload()
  expect tab.is_visible("Day 2 of 10") and tab.count(css(".ledger tbody tr")) == 1
  play_a_day(tab)
  saved = tab.stored(:local, "season") else panic("the day was saved")
  expect json.try_decode<Season>(saved) == season_after(2, Plan {}, [])
}
