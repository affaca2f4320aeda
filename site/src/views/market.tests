// Buying things. tryout.tests has trying them out.
import test_tabs { BrowserTab, css, wait }
import ../driver { open_game, play_a_day, resume, set_tricks, tab_to_ware, totals }
import ../rules/helpers { season_after, tapered_plan, tapered_tricks }
import ../rules/plan { Plan }

with test_tabs

test "the shop sells what the takings cover, and remembers the sale" {
  tab = open_game()
  expect tab.is_disabled("Buy Upside Down for ₺120")
  play_a_day(tab)
  tab.click("Next morning")
  expect tab.texts(css(".ledger tbody tr")) == ["1 Opening day 19 37 164 220 ₺241"]
  expect tab.is_enabled("Buy Long paddle for ₺150")
  tab.double_click("Buy Upside Down for ₺120")
  tab.reload()
  expect tab.is_visible("₺121 to spend") and tab.is_disabled("Buy Long paddle for ₺150")
  expect tab.texts(css(".market li:has(.owned) b"))
    == ["The Snatch", "The Empty Cone", "Upside Down", "Short paddle"]
}

test "a row says what its trick or its paddle does, and what it costs" {
  rows = open_game().texts(css(".market li"))
  expect rows.has("The Snatch 48 wow in 1.4 seconds Yours")
  expect rows.has("The Long Stretch 100 wow in 2.0 seconds ₺550")
  expect rows.has("The Flagpole Seen from 9.4 m away ₺1,000")
}

test "the keyboard reaches all of the shop, whether it's owned, affordable or too dear" {
  tab = resume(season_after(1, Plan {}, []))
  titles = tab.texts(css(".market li b"))
  expect titles.size == 7 + 4 + 4
  for title in titles { tab_to_ware(tab, title) }
}

// A morning of the first season, with nothing bought so far.
fn morning_of_day(day: Int) -> BrowserTab {
  tab = resume(season_after(day - 1, tapered_plan(), []))
  set_tricks(tab, tapered_tricks)
  tab
}

test "a helper who's hired in the morning is at work that day" {
  set_time_limit(120s)
  (button, expected): (Str, List<Text>) = each(
    ("", ["You took ₺255", "18", "32", "210", "260"]),
    ("Buy Usher for ₺300", ["You took ₺283", "21", "35", "204", "260"]),
    ("Buy Tea seller for ₺250", ["You took ₺265", "18", "32", "210", "260"]),
  )
  tab = morning_of_day(2)
  if button != "" { tab.click(button) }
  play_a_day(tab)
  expect totals(tab) == expected
}

test "a paddle can be bought without the shorter ones, and stands in for them" {
  set_time_limit(120s)
  tab = morning_of_day(3)
  tab.click("Buy Master's paddle for ₺500")
  expect tab.is_visible("₺69 to spend")
  expect tab.texts(css("[aria-label=Paddles] li:has(.owned) b"))
    == ["Short paddle", "Long paddle", "Master's paddle"]
  play_a_day(tab)
  expect totals(tab) == ["You took ₺377", "27", "119", "154", "300"]
}

test "tricks are played in the order that they were bought" {
  set_time_limit(120s)
  (flip, bell) = ("Buy Upside Down for ₺120", "Buy Ring the Bell for ₺200")
  (buttons, expected): (List<Text>, List<Text>) = each(
    ([flip, bell], ["You took ₺468", "28", "46", "226", "300"]),
    ([bell, flip], ["You took ₺476", "28", "50", "222", "300"]),
  )
  tab = morning_of_day(3)
  for button in buttons {
    // A click at once would be a double press, since each button is scrolled to the same spot.
    wait(1s)
    tab.click(button)
  }

  play_a_day(tab)
  expect totals(tab) == expected
}
