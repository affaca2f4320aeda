// The picture, the morning's notice, and the price on the board.
import test_tabs { BrowserTab, TestColor, becomes_true, css, open_tab, wait }
import ../driver { gauges, open_game, resume, set_prices, set_tricks }
import ../rules/helpers { morning_of, tapered_tricks }
import ../screens { click_person_at, is_inside, laptop, on_canvas, short_phone, whole }

with test_tabs

test "the promenade is drawn" {
  tab = open_tab("/")
  wait(100ms)
  box = tab.bounding_box(css("canvas"))
  paving = tab.color_at(css("canvas"), 8.0, box.height - 10.0)
  expect paving == TestColor { r: 0xdc, g: 0xbd, b: 0x96, a: 255 }
}

test "the morning's notice says how many are coming" {
  expect open_game().is_visible("220 people are coming, and 40 are locals.")
}

// Which of some points along the middle of the board have chalk on them.
fn chalk(tab: BrowserTab) -> List<Bool> {
  wait(400ms)
  List.filled_by(16, i => {
    (across, down) = on_canvas(tab, 8 * i - 220, 0, rise: 200.0)
    tab.color_at(css(".stage canvas"), across, down).r > 128
  })
}

test "the board and the gauge show the price of the row that's lit, even in a pause" {
  set_time_limit(120s)
  tab = open_game()
  set_prices(tab, [30, 9, 9, 9, 9])
  dear = chalk(tab)
  set_prices(tab, [5, 30, 30, 30, 30])
  expect chalk(tab) != dear
  tab.click("Open the stall")
  expect gauges(tab)[5] == "₺5"
  expect becomes_true(30s, () => tab.texts(css(".in-force span")) == ["1–2 waiting"])
  tab.click("Pause")
  expect gauges(tab)[5] == "₺30" and chalk(tab) == dear
  set_prices(tab, [30, 17, 30, 30, 30])
  expect gauges(tab)[5] == "₺17" and chalk(tab) != dear
}

test "the replay's board has that moment's price, after a reload and whatever the plan is now" {
  set_time_limit(180s)
  tab = open_game()
  set_tricks(tab, tapered_tricks)
  tab.click("Open the stall")
  tab.click("4×")
  var boards: List<List<Bool>> = [chalk(tab)]
  for (hour, price) in [("12:", 30), ("15:", 5)] {
    expect becomes_true(20s, () => gauges(tab)[0].starts_with(hour))
    tab.click("Pause")
    set_prices(tab, [price; 5])
    boards.push(chalk(tab))
    tab.click("Play")
  }

  expect Set.of(boards).size == 3
  tab.click("Skip to evening")
  tab.reload()
  for i, (tick, time, price) in [
    (120, "11:00", "₺10"), (420, "13:30", "₺30"), (840, "17:00", "₺5"),
  ] {
    tab.type("Replay time", "{tick}")
    expect gauges(tab)[0] == time and gauges(tab)[5] == price and chalk(tab) == boards[i]
  }
}

test "at a full festival, a laptop shows the whole plan and a phone shows the whole line" {
  set_time_limit(180s)
  tab = resume(morning_of(:festival))
  set_tricks(tab, tapered_tricks)
  tab.resize(laptop.0, laptop.1)
  tab.click("Open the stall")
  tab.click("4×")
  expect becomes_true(30s, () => gauges(tab)[2] == "10")
  boxes = tab.bounding_boxes(css(".stage, .order"))
  expect boxes.size == 6 and boxes.all(box => is_inside(box, whole(laptop)))

  // The replay can be stopped at a moment when everyone in line has reached their place.
  tab.click("Skip to evening")
  tab.type("Replay time", "130")
  tab.resize(short_phone.0, short_phone.1)
  expect gauges(tab)[2] == "10"
  picture = tab.bounding_box(css(".stage canvas"))
  expect is_inside(picture, whole(short_phone))
  expect chalk(tab).has(true) and not tab.overflows_horizontally(css("html"))

  // The board's figures are 46 of the picture's 700 pixels high.
  expect picture.height * 46.0 / 700.0 >= 16.0

  // The awning begins at -325, and the last place in line is at 770.
  expect on_canvas(tab, -325, 0).0 > 0.0 and on_canvas(tab, 770 + 40, 0).0 < picture.width
  var names = Set<Text>()
  for place in 0..10 {
    click_person_at(tab, 230 + 60 * place, 0)
    for name in tab.texts(css(".portrait h2")) { names.add(name) }
  }

  expect names.size == 10
}

test "on a phone, the clock's buttons share one row, paused or not" {
  set_time_limit(120s)
  tab = open_game(screen: (each(360, 390), 800), has_touch: each(false, true))
  tab.click("Open the stall")
  for label in ["Pause", "Play"] {
    (first, last) = (tab.bounding_box(label), tab.bounding_box("Skip to evening"))
    expect last.y.is_near(first.y, 2.0) and not tab.overflows_horizontally(css("html"))
    tab.click(label)
  }
}
