// The record of the best season.
import json
import test_tabs { css }
import ../driver { one_day_save, open_game, play_a_day, resume, set_tricks, ten_day_save }
import ../rules/helpers { flat_plan, season_after, shopping_list, tapered_plan, tapered_tricks }

with test_tabs

test "the best is kept as the tenth day ends, whatever becomes of the season's save" {
  set_time_limit(120s)
  tab = resume(season_after(9, flat_plan(0), []))
  set_tricks(tab, [0, 0, 0, 0, 0])
  play_a_day(tab)
  tab.store(:local, "season", "damaged", is_heard: false)
  tab.reload()
  expect tab.is_visible("Day 1 of 10") and tab.texts(css(".best")) == ["Best season: ₺740"]
}

test "the best season outlasts a worse one, and gives way to a better one" {
  set_time_limit(120s)
  tab = open_game(season: ten_day_save)
  tab.click("Play another season")
  tab.click("Start over")
  legend = season_after(9, tapered_plan(), shopping_list)
  tab.store(:local, "season", json.encode(legend))
  expect tab.texts(css(".best")) == ["Best season: ₺740"]
  set_tricks(tab, tapered_tricks)
  play_a_day(tab)
  tab.reload()
  expect tab.texts(css("aside h3"))[0] == "Buyers 48" and tab.is_visible("You took ₺1,787")
  tab.click("End the season")
  tab.click("Play another season")
  tab.click("Start over")
  tab.reload()
  expect tab.is_visible("Day 1 of 10") and tab.is_visible("₺0 to spend")

  set_tricks(tab, [0, 0, 0, 0, 0])
  for day in 1..=10 {
    expect tab.texts(css(".best")) == ["Best season: ₺10,033"]
    play_a_day(tab)
    tab.click(if day < 10 { "Next morning" } else { "End the season" })
  }

  tab.click("Play another season")
  tab.click("Start over")
  expect tab.texts(css(".best")) == ["Best season: ₺10,033"]
}

test "an abandoned season leaves no best" {
  tab = open_game(season: one_day_save)
  expect tab.count(css(".best")) == 0
  tab.click("New season")
  tab.click("Start over")
  expect tab.is_visible("₺0 to spend") and tab.count(css(".best")) == 0
}

test "a finished season that the first version saved becomes the best" {
  tab = open_game(season: ten_day_save)
  tab.click("Play another season")
  tab.click("Start over")
  expect tab.is_visible("₺0 to spend") and tab.texts(css(".best")) == ["Best season: ₺740"]
  tab.reload()
  expect tab.is_visible("Day 1 of 10") and tab.texts(css(".best")) == ["Best season: ₺740"]
}
