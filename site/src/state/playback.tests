// The clock, in the day and in its replay.
import test_tabs { css, wait }
import ../driver { gauges, open_game, play_a_day }

with test_tabs

test "an hour takes twelve seconds, or three at top speed, and stands still in a pause" {
  set_time_limit(120s)
  tab = open_game()
  tab.click("Open the stall")
  wait(13s)
  expect gauges(tab)[0].starts_with("11:0")
  tab.click("4×")
  wait(3s)
  tab.click("Pause")
  paused = gauges(tab)
  expect paused[0].starts_with("12:0")
  wait(3s)
  expect gauges(tab) == paused
}

test "the replay ends on the report's figures, stops there, and can be played again for nothing" {
  tab = open_game()
  play_a_day(tab)
  expect tab.count(css(".mark-bought")) == 19 and tab.count(css(".mark-walked_away")) == 4 + 8
  tab.type("Replay time", "1430")
  tab.click("Play")
  wait(2s)
  expect gauges(tab) == ["21:58", "0", "0", "19", "₺241", "₺10"]
  tab.click("Play")
  expect gauges(tab)[0].starts_with("10:0") and tab.is_visible("₺241 to spend")
}
