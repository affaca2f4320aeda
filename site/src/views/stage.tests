import test_tabs { BrowserTab, becomes_true, css, wait }
import ../driver { gauges, on_canvas, open_game, set_plan, set_prices }

with test_tabs

// Which of some points along the middle of the board have chalk on them.
fn chalk(tab: BrowserTab) -> List<Bool> {
  wait(400ms)
  List.filled_by(16, i => {
    (across, down) = on_canvas(tab, 8 * i - 220, 0, rise: 200.0)
    tab.color_at(css(".stage canvas"), across, down).r > 128
  })
}

test "the board and the gauge show the price of the row that's lit, even in a pause" {
  set_time_limit(120s)
  tab = open_game()
  set_prices(tab, [30, 9, 9, 9, 9])
  dear = chalk(tab)
  set_prices(tab, [5, 30, 30, 30, 30])
  expect chalk(tab) != dear
  tab.click("Open the stall")
  expect gauges(tab)[5] == "₺5"
  expect becomes_true(30s, () => tab.texts(css(".in-force span")) == ["1–2 waiting"])
  tab.click("Pause")
  expect gauges(tab)[5] == "₺30" and chalk(tab) == dear
  set_prices(tab, [30, 17, 30, 30, 30])
  expect gauges(tab)[5] == "₺17" and chalk(tab) != dear
}

test "the replay's board has that moment's price, after a reload and whatever the plan is now" {
  set_time_limit(180s)
  tab = open_game()
  set_plan(tab, [5, 2, 1, 1, 1])
  tab.click("Open the stall")
  tab.click("4×")
  var boards: List<List<Bool>> = [chalk(tab)]
  for (hour, price) in [("12:", 30), ("15:", 5)] {
    expect becomes_true(20s, () => gauges(tab)[0].starts_with(hour))
    tab.click("Pause")
    set_prices(tab, [price; 5])
    boards.push(chalk(tab))
    tab.click("Play")
  }

  expect Set.of(boards).size == 3
  tab.click("Skip to evening")
  tab.reload()
  for i, (tick, time, price) in [
    (120, "11:00", "₺10"), (420, "13:30", "₺30"), (840, "17:00", "₺5"),
  ] {
    tab.type("Replay time", "{tick}")
    expect gauges(tab)[0] == time and gauges(tab)[5] == price and chalk(tab) == boards[i]
  }
}
