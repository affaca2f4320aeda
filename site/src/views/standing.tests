// The rank, the end of a season, and starting another.
import test_tabs { css }
import ../driver { play_a_day, resume, set_tricks }
import ../rules/helpers { flat_plan, season_after, tapered_plan, tapered_tricks }

with test_tabs

test "a rank isn't reached until the takings are, and the farewell counts the last day" {
  set_time_limit(120s)
  tab = resume(season_after(9, tapered_plan(), []))
  expect tab.texts(css(".standing h2, .standing p"))
    == ["Apprentice", "You've taken ₺2,492 this season. It takes ₺2,500 to be a Seafront Joker."]
  set_tricks(tab, tapered_tricks)
  play_a_day(tab)
  tab.click("End the season")
  expect tab.is_visible("Summer is over, Seafront Joker")
  expect tab.is_visible("You took ₺2,879, and all 207 buyers got their cone in the end.")
}

// With no teasing only the regulars buy, and the calendar has 74 of them.
test "the season ends after ten days, and another can begin" {
  set_time_limit(120s)
  tab = resume(season_after(9, flat_plan(0), []))
  set_tricks(tab, [0, 0, 0, 0, 0])
  play_a_day(tab)
  tab.click("End the season")
  expect tab.is_visible("Summer is over, Apprentice") and tab.count(css(".market")) == 0
  expect tab.is_visible("You took ₺740, and all 74 buyers got their cone in the end.")
  rows = tab.texts(css(".ledger tbody tr"))
  expect rows.size == 10 and rows[6] == "7 Heat wave 12 0 338 350 ₺120"
  tab.click("Play another season")
  tab.click("Cancel")
  expect tab.texts(css(".ledger tbody tr")) == rows
  tab.click("Play another season")
  tab.click("Start over")
  expect tab.is_visible("Day 1 of 10") and tab.count(css(".market")) == 1
}

test "starting over asks first" {
  tab = resume(season_after(1, flat_plan(0), []))
  expect tab.texts(css(".standing p"))
    == ["You've taken ₺70 this season. It takes ₺2,500 to be a Seafront Joker."]
  tab.click("New season")
  tab.press("escape")
  expect tab.is_visible("₺70 to spend")
  tab.click("New season")
  tab.click("Start over")
  expect tab.is_visible("₺0 to spend")
}
