// Steps that the page tests share.
import json
import test_tabs { BrowserTab, becomes_true, css, open_blank_tab, wait }
import ./rules/helpers { tapered_tricks }
import ./rules/season { Season }
import ./screens { Screen }

// The game's first version wrote these. The ten days had no teasing.
pub const one_day_save: Str = embed "state/old_saves/one_day.json"
pub const ten_day_save: Str = embed "state/old_saves/ten_days.json"

// Opens the game in a new tab, after saving whichever of these texts are given.
pub fn open_game(
  screen: Screen? = none,
  has_touch: Bool = false,
  season: Str? = none,
  plan: Str? = none,
  evening: Str? = none,
  best: Str? = none,
) -> BrowserTab {
  tab = open_blank_tab()
  if has_touch { tab.add_touch_screen() }
  for (key, save) in [("season", season), ("plan", plan), ("evening", evening), ("best", best)] {
    if save is not none { tab.store(:local, key, save) }
  }

  tab.visit("/")

  // A low frame rate makes long waits cheap.
  tab.set_frame_rate(5)
  if screen is some((width, height)) { tab.resize(width, height) }
  tab
}

pub fn resume(saved: Season) -> BrowserTab { open_game(season: json.encode(saved)) }

// The clock, and then the spectators, the line, the cones, the takings and the price.
pub fn gauges(tab: BrowserTab) -> List<Text> { tab.texts(css(".gauges dd")) }

// The report's takings, and then its buyers, watchers, those who passed and all of its visitors.
pub fn totals(tab: BrowserTab) -> List<Text> { tab.texts(css(".takings, aside h3 span")) }

pub fn set_tricks(tab: BrowserTab, counts: [Int]) {
  labels = ["Nobody waiting", "1–2 waiting", "3–4 waiting", "5–7 waiting", "8 or more waiting"]
  for i, label in labels { tab.type(label, "{counts[i]}") }
}

pub const price_labels = [
  "Price with nobody waiting", "Price with 1–2 waiting", "Price with 3–4 waiting",
  "Price with 5–7 waiting", "Price with 8 or more waiting",
]

pub fn set_prices(tab: BrowserTab, prices: [Int]) {
  for i, label in price_labels { tab.type(label, "{prices[i]}") }
}

pub fn prices_shown(tab: BrowserTab) -> List<Text> { tab.texts(css(".order strong")) }

pub fn play_a_day(tab: BrowserTab) {
  tab.click("Open the stall")
  tab.click("Skip to evening")
}

// Opens the stall, and pauses in the first minute that's at or after `time`.
pub fn play_until(tab: BrowserTab, time: Str) {
  set_tricks(tab, tapered_tricks)
  tab.click("Open the stall")
  tab.click("4×")
  hour = time[..2].to_int() else panic("not a time")
  expect becomes_true(60s, () => gauges(tab)[0] >= "{hour - 1}:50")
  tab.click("1×")
  expect becomes_true(20s, () => gauges(tab)[0] >= time)
  tab.click("Pause")
  expect gauges(tab)[0] == time
}

pub fn paused_at(time: Str) -> BrowserTab {
  tab = open_game()
  play_until(tab, time)
  tab
}

// Steps through the people in the picture, from the right, where the line is.
pub fn follow(tab: BrowserTab, name: Str) {
  for _ in 0..80 {
    if tab.texts(css(".portrait h2")) == [name] { break }
    tab.press("b")
  }

  expect tab.texts(css(".portrait h2")) == [name]
}

// The text of each match for `selector` in the evening's list, on all of its pages.
pub fn listed(tab: BrowserTab, selector: Str) -> List<Text> {
  var texts = List<Text>()
  loop {
    texts += tab.texts(css(".guests tbody {selector}"))
    if tab.is_disabled("Next page") { return texts }
    tab.click("Next page")
  }
}

// Finds someone in the evening's list and follows them. Returns their row, and then their story.
pub fn account_of(tab: BrowserTab, name: Str) -> List<Text> {
  tab.type(css(".guests input[type=search]"), name)
  wait(1s)
  tab.click("Follow {name}")
  tab.texts(css(".guests tbody tr")) + tab.texts(css(".portrait li"))
}

// Presses Tab until the focus is in this row of the shop.
pub fn tab_to_ware(tab: BrowserTab, title: Str) {
  for _ in 0..40 {
    if tab.texts(css(".market li:focus-within b")) == [title] { break }
    tab.press("tab")
  }

  expect tab.texts(css(".market li:focus-within b")) == [title]
}
