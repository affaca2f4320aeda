// Steps that the page tests share.
import json
import test_tabs { BrowserTab, TestColor, becomes_true, css, open_blank_tab, open_tab, wait }
import ./rules/season { Season }

// The game's first version wrote these. The ten days had no teasing.
pub const one_day_save: Str = embed "state/old_saves/one_day.json"
pub const ten_day_save: Str = embed "state/old_saves/ten_days.json"

// A low frame rate makes long waits cheap.
pub fn open_game() -> BrowserTab {
  tab = open_tab("/")
  tab.set_frame_rate(5)
  tab
}

pub fn open_on(screen: (Int, Int), has_touch: Bool = false) -> BrowserTab {
  tab = open_blank_tab()
  if has_touch { tab.add_touch_screen() }
  tab.visit("/")
  tab.set_frame_rate(5)
  tab.resize(screen.0, screen.1)
  tab
}

pub fn resume(saved: Season) -> BrowserTab {
  tab = open_game()
  tab.store(:local, "season", json.encode(saved))
  tab
}

// Opens the game in a browser that has this save and nothing else.
pub fn open_save(save: Str) -> BrowserTab {
  tab = open_blank_tab()
  tab.store(:local, "season", save)
  tab.visit("/")
  tab.set_frame_rate(5)
  tab
}

// The clock, and then the spectators, the line, the cones, the takings and the price.
pub fn gauges(tab: BrowserTab) -> List<Text> { tab.texts(css(".gauges dd")) }

pub fn set_plan(tab: BrowserTab, counts: [Int]) {
  labels = ["Nobody waiting", "1–2 waiting", "3–4 waiting", "5–7 waiting", "8 or more waiting"]
  for i, label in labels { tab.type(label, "{counts[i]}") }
}

pub const price_labels = [
  "Price with nobody waiting", "Price with 1–2 waiting", "Price with 3–4 waiting",
  "Price with 5–7 waiting", "Price with 8 or more waiting",
]

pub fn set_prices(tab: BrowserTab, prices: [Int]) {
  for i, label in price_labels { tab.type(label, "{prices[i]}") }
}

pub fn prices_shown(tab: BrowserTab) -> List<Text> { tab.texts(css(".order strong")) }

pub fn play_a_day(tab: BrowserTab) {
  tab.click("Open the stall")
  tab.click("Skip to evening")
}

// Opens the stall, and pauses in the first minute that's at or after `time`.
pub fn play_until(tab: BrowserTab, time: Str) {
  set_plan(tab, [5, 2, 1, 1, 1])
  tab.click("Open the stall")
  tab.click("4×")
  hour = time[..2].to_int() else panic("not a time")
  expect becomes_true(60s, () => gauges(tab)[0] >= "{hour - 1}:50")
  tab.click("1×")
  expect becomes_true(20s, () => gauges(tab)[0] >= time)
  tab.click("Pause")
  expect gauges(tab)[0] == time
}

pub fn paused_at(time: Str) -> BrowserTab {
  tab = open_game()
  play_until(tab, time)
  tab
}

// Steps through the people in the picture, from the right, where the line is.
pub fn follow(tab: BrowserTab, name: Str) {
  for _ in 0..80 {
    if tab.texts(css(".portrait h2")) == [name] { break }
    tab.press("b")
  }

  expect tab.texts(css(".portrait h2")) == [name]
}

// The text of each match for `selector` in the evening's list, on all of its pages.
pub fn listed(tab: BrowserTab, selector: Str) -> List<Text> {
  var texts = List<Text>()
  loop {
    texts += tab.texts(css(".guests tbody {selector}"))
    if tab.is_disabled("Next page") { return texts }
    tab.click("Next page")
  }
}

// Presses Tab until the focus is in this row of the shop.
pub fn tab_to_ware(tab: BrowserTab, title: Str) {
  for _ in 0..40 {
    if tab.texts(css(".market li:focus-within b")) == [title] { break }
    tab.press("tab")
  }

  expect tab.texts(css(".market li:focus-within b")) == [title]
}

// Where on the canvas a spot of ground is, or a point that's `rise` above it in the picture.
pub fn on_canvas(tab: BrowserTab, x: Int, y: Int, rise: F64 = 0.0) -> (F64, F64) {
  box = tab.bounding_box(css(".stage canvas"))
  scale = box.height / 700.0
  cut_off = 0.85 * (1200.0 * scale - box.width)
  ((600.0 + 0.66 * F64(x)) * scale - cut_off, (338.0 + 0.39 * F64(y) - rise) * scale)
}

pub fn color_on_ground(tab: BrowserTab, x: Int, y: Int, rise: F64 = 0.0) -> TestColor {
  wait(400ms)
  (across, down) = on_canvas(tab, x, y, rise: rise)
  tab.color_at(css(".stage canvas"), across, down)
}

pub fn click_person_at(tab: BrowserTab, x: Int, y: Int) {
  (across, down) = on_canvas(tab, x, y, rise: 40.0)
  tab.point_at(css(".stage canvas"), across, down)
  tab.pointer_down()
  tab.pointer_up()
}
