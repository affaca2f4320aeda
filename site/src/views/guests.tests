// The evening's list of everyone who came.
import test_tabs { BrowserTab, css }
import ../driver { open_game, play_a_day, set_plan }

with test_tabs

fn sort_highest_first(tab: BrowserTab, heading: Str) {
  for _ in 0..2 { tab.click(css(".guests th button", showing: heading)) }
}

test "the list sorts by what people spent, or by their wow, as numbers" {
  set_time_limit(120s)
  tab = open_game()
  set_plan(tab, [5, 2, 1, 1, 1])
  play_a_day(tab)
  names = css(".guests tbody .link")
  sort_highest_first(tab, "Spent")
  expect tab.texts(names)[..3] == ["Sevgi D.", "Mehmet B.", "Bruno A."]
  expect tab.texts(css(".guests tbody td:last-child"))[..3] == ["₺17", "₺16", "₺16"]
  sort_highest_first(tab, "Wow")
  expect tab.texts(names)[0] == "Kofi P."
  expect tab.texts(css(".guests tbody td:nth-last-child(2)"))[0] == "203"
}
