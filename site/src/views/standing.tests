// The rank, the best season, and the end of one season and the start of the next.
import test_tabs { css }
import ../driver { play_a_day, resume, set_plan }
import ../rules/helpers { season_after, tapered_plan }

with test_tabs

test "a rank isn't reached until the takings are, and the farewell counts the last day" {
  set_time_limit(120s)
  tab = resume(season_after(9, tapered_plan([10; 5]), []))
  expect tab.texts(css(".standing h2, .standing p"))
    == ["Apprentice", "You've taken ₺2,492 this season. It takes ₺2,500 to be a Seafront Joker."]
  set_plan(tab, [5, 2, 1, 1, 1])
  play_a_day(tab)
  tab.click("End the season")
  expect tab.is_visible("Summer is over, Seafront Joker")
  expect tab.is_visible("You took ₺2,879, and all 207 buyers got their cone in the end.")
}
