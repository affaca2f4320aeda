// The evening's list of everyone who came.
import test_tabs { BrowserTab, css, wait }
import ../driver { gauges, listed, open_game, play_a_day, set_tricks }
import ../rules/helpers { tapered_tricks }

with test_tabs

test "the list of visitors agrees with the report, and replays a visit" {
  tab = open_game()
  play_a_day(tab)
  tab.type(css(".guests input[type=search]"), "Bought")
  wait(1s)
  spent = tab.texts(css(".guests tbody td:last-child"))
  expect spent.size == 19
  expect spent.sum(text => text.replace("₺", "").to_int() else panic("not a sum")) == 241
  first_regular = tab.texts(css(".guests tbody tr", showing: "Regular"))[0]
  expect first_regular.ends_with("Regular 10:00 Bought Got their cone in good time 156 ₺13")
  name = css(".guests tbody tr:first-child .link")
  tab.type("Replay time", "900")
  tab.click(name)
  expect tab.texts(css(".portrait h2")) == tab.texts(name)
  expect gauges(tab)[0].starts_with("10:0")
}

test "the first evening lists 220 different names" {
  tab = open_game()
  play_a_day(tab)
  expect Set.of(listed(tab, ".link")).size == 220
}

fn sort_highest_first(tab: BrowserTab, heading: Str) {
  for _ in 0..2 { tab.click(css(".guests th button", showing: heading)) }
}

test "the list sorts by what people spent, or by their wow, as numbers" {
  set_time_limit(120s)
  tab = open_game()
  set_tricks(tab, tapered_tricks)
  play_a_day(tab)
  names = css(".guests tbody .link")
  sort_highest_first(tab, "Spent")
  expect tab.texts(names)[..3] == ["Sevgi D.", "Mehmet B.", "Bruno A."]
  expect tab.texts(css(".guests tbody td:last-child"))[..3] == ["₺17", "₺16", "₺16"]
  sort_highest_first(tab, "Wow")
  expect tab.texts(names)[0] == "Kofi P."
  expect tab.texts(css(".guests tbody td:nth-last-child(2)"))[0] == "203"
}
