// Steps that the page tests share.
import test_tabs { BrowserTab, css, open_tab }

// A low frame rate makes long waits cheap.
pub fn open_game() -> BrowserTab {
  tab = open_tab("/")
  tab.set_frame_rate(5)
  tab
}

// The clock, and then the spectators, the line, the cones and the takings.
pub fn gauges(tab: BrowserTab) -> List<Text> { tab.texts(css(".gauges dd")) }

pub fn set_plan(tab: BrowserTab, counts: [Int]) {
  labels = ["Nobody waiting", "1–2 waiting", "3–4 waiting", "5–7 waiting", "8 or more waiting"]
  for i, label in labels { tab.type(label, "{counts[i]}") }
}

pub fn play_a_day(tab: BrowserTab) {
  tab.click("Open the stall")
  tab.click("Skip to evening")
}
