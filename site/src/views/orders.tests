// The plan's tricks and prices.
import test_tabs { becomes_true, css }
import ../driver {
  gauges, open_game, play_a_day, price_labels, prices_shown, resume, set_prices, set_tricks,
}
import ../rules/helpers { sultans_season, tapered_tricks }
import ../screens { is_inside, laptop, whole }

with test_tabs

test "the plan is kept, and the row that's in force lights up" {
  tab = open_game()
  set_tricks(tab, [6, 1, 0, 2, 3])
  tab.reload()
  expect tab.texts(css(".order b")) == ["6 tricks", "1 trick", "Just serve", "2 tricks", "3 tricks"]
  expect tab.count(css(".in-force")) == 0
  tab.click("Open the stall")
  expect tab.texts(css(".in-force span")) == ["Nobody waiting"]
}

test "the row that's in force goes by the line, and not by the crowd" {
  set_time_limit(120s)
  tab = open_game()
  tab.click("Open the stall")
  tab.click("4×")
  expect becomes_true(10s, () => gauges(tab)[1] != "0" and gauges(tab)[2] == "0")
  expect tab.texts(css(".in-force span")) == ["Nobody waiting"]
  expect becomes_true(10s, () => gauges(tab)[2] == "3")
  expect tab.texts(css(".in-force span")) == ["3–4 waiting"]
}

test "a plan that's changed after opening is followed" {
  tab = open_game()
  tab.click("Open the stall")
  tab.click("Pause")
  set_tricks(tab, [0, 0, 0, 0, 0])
  tab.click("Skip to evening")
  expect tab.is_visible("You took ₺70")
}

test "each row's price starts at ₺10, and is saved, shared between tabs and charged" {
  set_time_limit(120s)
  (tab, other) = (open_game(), open_game())
  expect prices_shown(tab) == ["₺10"; 5]
  set_prices(tab, [8, 9, 10, 12, 14])
  set_tricks(other, tapered_tricks)
  tab.reload()
  for each_tab in [tab, other] {
    expect prices_shown(each_tab) == ["₺8", "₺9", "₺10", "₺12", "₺14"]
  }

  play_a_day(tab)
  expect tab.is_visible("You took ₺298")
}

test "the keyboard alone sets each price, which stops at ₺5 and at ₺30" {
  set_time_limit(120s)
  tab = open_game()
  tab.press_in("Open the stall", "enter")
  for row, label in price_labels {
    for _ in 0..20 {
      if not tab.is_focused(label) { tab.press("tab") }
    }

    for (key, price) in [("right", 11), ("end", 30), ("right", 30), ("home", 5), ("left", 5)] {
      tab.press(key)
      expect prices_shown(tab)[row] == "₺{price}"
    }
  }

  expect tab.texts(css(".order b")) == ["4 tricks", "3 tricks", "3 tricks", "2 tricks", "2 tricks"]
}

test "a new season puts the prices back to ₺10, and keeps the tricks" {
  set_time_limit(120s)
  tab = open_game()
  set_tricks(tab, [6, 1, 1, 1, 1])
  set_prices(tab, [14, 20, 26, 28, 30])
  tab.click("New season")
  tab.click("Cancel")
  expect prices_shown(tab) == ["₺14", "₺20", "₺26", "₺28", "₺30"]

  if each(true, false) {
    finished = resume(sultans_season())
    expect finished.is_visible("Summer is over, Sultan of the Shore")
    expect finished.attribute(css("progress"), "max") == "14000"
    finished.click("Play another season")
    finished.click("Start over")
    expect tab.texts(css(".best")) == ["Best season: ₺14,182"]
  } else {
    for label in ["New season", "Start over"] { tab.click(label) }
  }

  tab.reload()
  expect prices_shown(tab) == ["₺10"; 5]
  expect tab.texts(css(".order b")) == ["6 tricks", "1 trick", "1 trick", "1 trick", "1 trick"]
}

test "on a laptop, the stage and the whole plan are in view together" {
  set_time_limit(120s)
  tab = open_game(screen: laptop)
  if each(false, true) { tab.click("Open the stall") }
  boxes = tab.bounding_boxes(css(".stage, .order"))
  expect boxes.size == 6 and boxes.all(box => is_inside(box, whole(laptop)))
  expect not tab.overflows_horizontally(css("html"))
  expect tab.has_text(
    css("aside"),
    "A dearer cone takes a longer show to sell, and regulars never pay over ₺10.",
  )
}
