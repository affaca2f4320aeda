// The evening's report. advice.tests has its advice.
import test_tabs { BrowserTab, becomes_true, css }
import ../driver {
  account_of, gauges, open_game, play_a_day, resume, set_prices, set_tricks, totals,
}
import ../rules/helpers { morning_of, tapered_tricks }

with test_tabs

test "with no teasing, only the seven regulars buy" {
  tab = open_game()
  set_tricks(tab, [0, 0, 0, 0, 0])
  play_a_day(tab)
  expect tab.is_visible("You took ₺70") and tab.is_visible("7 cones, and ₺0 in tips")
  expect tab.texts(css("aside h3")) == ["Buyers 7", "Watchers 0", "Passed by 213", "Visitors 220"]
  expect tab.texts(css(".reasons li"))
    == ["Got their cone in good time 7", "No trick within sight 213"]
}

test "the report's reasons add up to its totals, whether the day is watched or skipped" {
  set_time_limit(120s)
  tab = open_game()
  tab.click("Open the stall")
  tab.click(each("Skip to evening", "4×"))
  expect becomes_true(40s, () => tab.count(css(".takings")) == 1)
  expect totals(tab) == ["You took ₺241", "19", "37", "164", "220"]
  expect tab.is_visible("19 cones, and ₺51 in tips")
  expect tab.texts(css(".reasons span")) == ["10", "9", "1", "21", "3", "4", "8", "116", "3", "45"]
  expect tab.count(css(".dots i")) == 220
}

// The lines of someone's story that have a sum of money in them.
fn money_in_story(tab: BrowserTab, name: Str) -> List<Text> {
  account_of(tab, name)[1..].filter(line => line.contains("₺"))
}

test "the report has the cones at each price, and a story has what was agreed and paid" {
  set_time_limit(120s)
  tab = open_game()
  set_tricks(tab, tapered_tricks)
  set_prices(tab, [10, 9, 7, 5, 5])
  play_a_day(tab)
  expect tab.is_visible("You took ₺239") and tab.is_visible("26 cones, and ₺77 in tips")
  expect tab.texts(css(".sales li")) == ["17 at ₺5", "2 at ₺7", "7 at ₺9"]
  expect money_in_story(tab, "Greta T.")[..2]
    == ["11:39 Decided on a cone, and agreed to ₺9", "12:06 Paid ₺5"]
  expect money_in_story(tab, "Dalia A.")[..2]
    == ["10:00 Came for a cone, and agreed to ₺10", "10:07 Paid ₺9"]

  tab.type("Replay time", tab.attribute("Replay time", "max") else panic("the replay has an end"))
  expect gauges(tab)[3..5] == ["26", "₺239"]
  tab.click("Next morning")
  expect tab.texts(css(".ledger tbody tr")) == ["1 Opening day 26 29 165 220 ₺239"]
}

test "those who found it too dear are among the watchers, and the advice is to charge less" {
  set_time_limit(120s)
  tab = open_game()
  set_tricks(tab, tapered_tricks)
  set_prices(tab, [30; 5])
  play_a_day(tab)
  expect tab.is_visible("You took ₺102") and tab.texts(css(".sales li")) == ["7 at ₺10"]
  expect tab.texts(css("aside h3"))[1] == "Watchers 35"
  expect tab.texts(css(".reasons"))[1].contains("Found it too dear 14")
  expect tab.count(css(".mark-walked_away")) == 0
  expect tab.is_visible("Your prices left the stall idle. Charge less when the line is short.")
}

test "a dear heat wave is reported in full, with the cashier's sale and the cone that followed" {
  set_time_limit(120s)
  tab = resume(morning_of(:heat))
  set_tricks(tab, tapered_tricks)
  set_prices(tab, [20, 24, 28, 30, 30])
  play_a_day(tab)
  expect tab.is_visible("You took ₺1,785") and tab.is_visible("43 cones, and ₺965 in tips")
  expect tab.texts(css(".sales li")) == ["12 at ₺10", "11 at ₺20", "20 at ₺24"]
  expect money_in_story(tab, "Sara L.")
    == ["18:44 Decided on a cone, and agreed to ₺24", "19:40 Paid ₺24"]
  expect tab.texts(css(".portrait li")).last() == "21:00 Got a cone, and left no tip"
  for tick in [1160, 1161] {
    tab.type("Replay time", "{tick}")
    expect gauges(tab)[0] == "19:40" and gauges(tab)[5] == "₺28"
  }
}
