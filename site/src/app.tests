// The page as a whole. Each subject's tests are beside its code.
import test_tabs { css, wait }
import ./driver { open_game, play_a_day, resume, set_tricks, totals }
import ./rules/helpers { season_after, shopping_list, tapered_plan, tapered_tricks }

with test_tabs

test "the first day goes as README.md shows it" {
  set_time_limit(120s)
  tab = open_game()
  expect tab.is_visible("Day 1 of 10") and tab.is_visible("₺0 to spend")
  set_tricks(tab, tapered_tricks)
  play_a_day(tab)
  expect totals(tab) == ["You took ₺314", "23", "32", "165", "220"]
  tab.click("Next morning")
  tab.click("Buy Upside Down for ₺120")
  expect tab.is_visible("₺194 to spend")
}

test "the busiest day plays with a full kit" {
  set_time_limit(120s)
  tab = resume(season_after(9, tapered_plan(), shopping_list))
  tab.click("Open the stall")
  tab.click("4×")
  wait(8s)
  tab.click("Skip to evening")
  expect tab.texts(css(".total")) == ["Visitors 600"] and tab.count(css(".dots i")) == 600
  reasons = tab.texts(css(".reasons span"))
  expect reasons.sum(text => text.to_int() else panic("not a count")) == 600
  expect tab.is_visible("1–25 of 600")

  // The season's books repeat the evening's report.
  report = totals(tab)
  (took, counts) = (report[0].replace("You took ", ""), report[1..].join(" "))
  tab.click("End the season")
  tab.reload()
  expect tab.texts(css(".ledger tbody tr"))[9] == "10 Lantern festival {counts} {took}"
}

test "the way to start shows without scrolling, and nothing spills sideways" {
  (across, down) = each((1366, 640), (820, 1100), (360, 740))
  tab = open_game(screen: (across, down))
  button = tab.bounding_box("Open the stall")
  expect button.y + button.height <= F64(down) and not tab.overflows_horizontally(css("html"))
}

test "random clicking breaks nothing" {
  set_time_limit(180s)
  tab = open_game()
  if each(false, true) { play_a_day(tab) }
  tab.run_random_steps(40)
}
