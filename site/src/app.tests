import test_tabs { TestColor, css, open_tab, wait }

with test_tabs

test "the promenade is drawn" {
  tab = open_tab("/")
  wait(100ms)
  box = tab.bounding_box(css("canvas"))
  paving = tab.color_at(css("canvas"), 10.0, box.height - 10.0)
  expect paving == TestColor { r: 0xdc, g: 0xbd, b: 0x96, a: 255 }
}
