import test_tabs { TestColor, css, open_tab, wait }
import ./driver { gauges, open_game, set_plan }

with test_tabs

test "the promenade is drawn" {
  tab = open_tab("/")
  wait(100ms)
  box = tab.bounding_box(css("canvas"))
  paving = tab.color_at(css("canvas"), 8.0, box.height * 0.64)
  expect paving == TestColor { r: 0xdc, g: 0xbd, b: 0x96, a: 255 }
}

test "an hour takes twelve seconds, or three at top speed, and stands still in a pause" {
  tab = open_game()
  tab.click("Open the stall")
  wait(13s)
  expect gauges(tab)[0].starts_with("11:0")
  tab.click("4×")
  wait(3s)
  tab.click("Pause")
  paused = gauges(tab)
  expect paused[0].starts_with("12:0")
  wait(3s)
  expect gauges(tab) == paused
}

test "the plan is kept, and the row that's in force lights up" {
  tab = open_game()
  set_plan(tab, [6, 1, 0, 2, 3])
  tab.reload()
  expect tab.texts(css(".order b")) == ["6 tricks", "1 trick", "Just serve", "2 tricks", "3 tricks"]
  expect tab.count(css(".in-force")) == 0
  tab.click("Open the stall")
  expect tab.texts(css(".in-force span")) == ["Nobody waiting"]
}
