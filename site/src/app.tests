import json
import test_tabs { css, wait }
import ./driver { color_on_ground, open_game, play_a_day, resume, set_plan, tab_to_ware }
import ./rules/helpers { flat_plan, season_after, shopping_list }
import ./rules/plan { Plan }

with test_tabs

test "the advice goes by the player's own plan" {
  tab = open_game()
  set_plan(tab, [0, 0, 0, 0, 0])
  play_a_day(tab)
  expect tab.has_text(css(".advice"), "Tease for longer")
  tab.store(:local, "plan", json.encode(flat_plan(6)))
  expect tab.has_text(css(".advice"), "A longer paddle")
}

test "the shop sells what the takings cover, and remembers the sale" {
  tab = open_game()
  expect tab.is_disabled("Buy Upside Down for ₺120")
  play_a_day(tab)
  tab.click("Next morning")
  expect tab.texts(css(".ledger tbody tr")) == ["1 Opening day 19 37 164 220 ₺241"]
  expect tab.is_enabled("Buy Long paddle for ₺150")
  tab.double_click("Buy Upside Down for ₺120")
  tab.reload()
  expect tab.is_visible("₺121 to spend") and tab.is_disabled("Buy Long paddle for ₺150")
  expect tab.texts(css(".market li:has(.owned) b"))
    == ["The Snatch", "The Empty Cone", "Upside Down", "Short paddle"]
}

test "pointing at a paddle lights the ground that it would reach" {
  tab = open_game()
  unlit = color_on_ground(tab, -620, 30)
  tab.hover(css(".market b", text: "Long paddle"))
  expect color_on_ground(tab, -620, 30).b > unlit.b + 20
  expect color_on_ground(tab, -720, 30) == unlit
  tab.hover(css("h1"))
  expect color_on_ground(tab, -620, 30) == unlit
}

test "tabbing to a paddle tries it out too" {
  tab = open_game()
  unlit = color_on_ground(tab, -620, 30)
  tab_to_ware(tab, "Long paddle")
  expect color_on_ground(tab, -620, 30).b > unlit.b + 20
  expect color_on_ground(tab, -720, 30) == unlit
  tab.focus("Open the stall")
  expect color_on_ground(tab, -620, 30) == unlit
}

test "the keyboard reaches all of the shop, whether it's owned, affordable or too dear" {
  tab = resume(season_after(1, Plan {}, []))
  titles = tab.texts(css(".market li b"))
  expect titles.size == 7 + 4 + 4
  for title in titles { tab_to_ware(tab, title) }
}

test "the busiest day plays with a full kit" {
  set_time_limit(120s)
  tab = resume(season_after(9, Plan { counts: [5, 2, 1, 1, 1] }, shopping_list))
  tab.click("Open the stall")
  tab.click("4×")
  wait(8s)
  tab.click("Skip to evening")
  expect tab.texts(css(".total")) == ["Visitors 600"] and tab.count(css(".dots i")) == 600
  reasons = tab.texts(css(".reasons span"))
  expect reasons.sum(text => text.to_int() else panic("not a count")) == 600
  expect tab.is_visible("1–25 of 600")

  // The season's books repeat the evening's report.
  counts = tab.texts(css("aside h3 span")).join(" ")
  took = tab.texts(css(".takings"))[0].replace("You took ", "")
  tab.click("End the season")
  tab.reload()
  expect tab.texts(css(".ledger tbody tr"))[9] == "10 Lantern festival {counts} {took}"
}

test "the way to start shows without scrolling, and nothing spills sideways" {
  (across, down) = each((1366, 640), (820, 1100), (360, 740))
  tab = open_game()
  tab.resize(across, down)
  button = tab.bounding_box("Open the stall")
  expect button.y + button.height <= F64(down) and not tab.overflows_horizontally(css("html"))
}

test "random clicking breaks nothing" {
  set_time_limit(180s)
  tab = open_game()
  if each(false, true) { play_a_day(tab) }
  tab.run_random_steps(40)
}
