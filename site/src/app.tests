import json
import test_tabs { BrowserTab, TestColor, becomes_true, css, open_tab, wait }
import ./driver { click_person_at, color_on_ground, gauges, listed, open_game, play_a_day, resume, set_plan, tab_to_ware }
import ./rules/helpers { flat_plan, season_after, shopping_list }
import ./rules/plan { Plan }

with test_tabs

test "the promenade is drawn" {
  tab = open_tab("/")
  wait(100ms)
  box = tab.bounding_box(css("canvas"))
  paving = tab.color_at(css("canvas"), 8.0, box.height - 10.0)
  expect paving == TestColor { r: 0xdc, g: 0xbd, b: 0x96, a: 255 }
}

test "an hour takes twelve seconds, or three at top speed, and stands still in a pause" {
  set_time_limit(120s)
  tab = open_game()
  tab.click("Open the stall")
  wait(13s)
  expect gauges(tab)[0].starts_with("11:0")
  tab.click("4×")
  wait(3s)
  tab.click("Pause")
  paused = gauges(tab)
  expect paused[0].starts_with("12:0")
  wait(3s)
  expect gauges(tab) == paused
}

test "the plan is kept, and the row that's in force lights up" {
  tab = open_game()
  set_plan(tab, [6, 1, 0, 2, 3])
  tab.reload()
  expect tab.texts(css(".order b")) == ["6 tricks", "1 trick", "Just serve", "2 tricks", "3 tricks"]
  expect tab.count(css(".in-force")) == 0
  tab.click("Open the stall")
  expect tab.texts(css(".in-force span")) == ["Nobody waiting"]
}

test "the row that's in force goes by the line, and not by the crowd" {
  set_time_limit(120s)
  tab = open_game()
  tab.click("Open the stall")
  tab.click("4×")
  expect becomes_true(10s, () => gauges(tab)[1] != "0" and gauges(tab)[2] == "0")
  expect tab.texts(css(".in-force span")) == ["Nobody waiting"]
  expect becomes_true(10s, () => gauges(tab)[2] == "3")
  expect tab.texts(css(".in-force span")) == ["3–4 waiting"]
}

test "with no teasing, only the seven regulars buy" {
  tab = open_game()
  set_plan(tab, [0, 0, 0, 0, 0])
  play_a_day(tab)
  expect tab.is_visible("You took ₺70") and tab.is_visible("7 cones, and ₺0 in tips")
  expect tab.texts(css("aside h3")) == ["Buyers 7", "Watchers 0", "Passed by 213", "Visitors 220"]
  expect tab.texts(css(".reasons li"))
    == ["Got their cone in good time 7", "No trick within sight 213"]
}

test "the advice goes by the player's own plan" {
  tab = open_game()
  set_plan(tab, [0, 0, 0, 0, 0])
  play_a_day(tab)
  expect tab.has_text(css(".advice"), "Tease for longer")
  tab.store(:local, "plan", json.encode(flat_plan(6)))
  expect tab.has_text(css(".advice"), "A longer paddle")
}

test "the report's reasons add up to its totals, whether the day is watched or skipped" {
  set_time_limit(120s)
  tab = open_game()
  tab.click("Open the stall")
  tab.click(each("Skip to evening", "4×"))
  expect becomes_true(40s, () => tab.count(css(".takings")) == 1)
  expect tab.is_visible("You took ₺241") and tab.is_visible("19 cones, and ₺51 in tips")
  expect tab.texts(css("aside h3 span")) == ["19", "37", "164", "220"]
  expect tab.texts(css(".reasons span")) == ["10", "9", "1", "21", "3", "4", "8", "116", "3", "45"]
  expect tab.count(css(".dots i")) == 220
}

test "a plan that's changed after opening is followed" {
  tab = open_game()
  tab.click("Open the stall")
  tab.click("Pause")
  set_plan(tab, [0, 0, 0, 0, 0])
  tab.click("Skip to evening")
  expect tab.is_visible("You took ₺70")
}

test "the shop sells what the takings cover, and remembers the sale" {
  tab = open_game()
  expect tab.is_disabled("Buy Upside Down for ₺120")
  play_a_day(tab)
  tab.click("Next morning")
  expect tab.texts(css(".ledger tbody tr")) == ["1 Opening day 19 37 164 220 ₺241"]
  expect tab.is_enabled("Buy Long paddle for ₺150")
  tab.double_click("Buy Upside Down for ₺120")
  tab.reload()
  expect tab.is_visible("₺121 to spend") and tab.is_disabled("Buy Long paddle for ₺150")
  expect tab.texts(css(".market li:has(.owned) b"))
    == ["The Snatch", "The Empty Cone", "Upside Down", "Short paddle"]
}

test "pointing at a paddle lights the ground that it would reach" {
  tab = open_game()
  unlit = color_on_ground(tab, -620, 30)
  tab.hover(css(".market b", text: "Long paddle"))
  expect color_on_ground(tab, -620, 30).b > unlit.b + 20
  expect color_on_ground(tab, -720, 30) == unlit
  tab.hover(css("h1"))
  expect color_on_ground(tab, -620, 30) == unlit
}

test "tabbing to a paddle tries it out too" {
  tab = open_game()
  unlit = color_on_ground(tab, -620, 30)
  tab_to_ware(tab, "Long paddle")
  expect color_on_ground(tab, -620, 30).b > unlit.b + 20
  expect color_on_ground(tab, -720, 30) == unlit
  tab.focus("Open the stall")
  expect color_on_ground(tab, -620, 30) == unlit
}

test "the keyboard reaches all of the shop, whether it's owned, affordable or too dear" {
  tab = resume(season_after(1, Plan {}, []))
  titles = tab.texts(css(".market li b"))
  expect titles.size == 7 + 4 + 4
  for title in titles { tab_to_ware(tab, title) }
}

test "the replay ends on the report's figures, stops there, and can be played again for nothing" {
  tab = open_game()
  play_a_day(tab)
  expect tab.count(css(".mark-bought")) == 19 and tab.count(css(".mark-walked_away")) == 4 + 8
  tab.type("Replay time", "1430")
  tab.click("Play")
  wait(2s)
  expect gauges(tab) == ["21:58", "0", "0", "19", "₺241", "₺10"]
  tab.click("Play")
  expect gauges(tab)[0].starts_with("10:0") and tab.is_visible("₺241 to spend")
}

test "the replay dresses the first customer as a buyer" {
  tab = open_game()
  play_a_day(tab)
  tab.type("Replay time", "60")
  expect color_on_ground(tab, 120, 20, rise: 26.0)
    == TestColor { r: 0x1f, g: 0x9d, b: 0x63, a: 255 }
}

// The first customer has the stall to themselves, and so gets four tricks.
test "a click on someone tells their story, on a wide screen or a phone" {
  set_time_limit(120s)
  tab = open_game()
  tab.resize(each(1280, 390), 800)
  play_a_day(tab)
  tab.type("Replay time", "60")
  click_person_at(tab, 120, 20)
  story = tab.texts(css(".portrait li")).map(line => Text(line[6..]))
  expect story == [
    "Came for a cone, and agreed to ₺10",
    "Walked right up",
    "Paid ₺10",
    "Wow from 4 tricks: 48, 56, 24, 28",
    "Got a cone, and tipped ₺3",
  ]
  expect tab.count(css(".to-come")) == 1
  expect not tab.overflows_horizontally(css("html"))
  click_person_at(tab, 300, -400)
  expect tab.count(css(".portrait")) == 0
}

test "nobody is still followed on the next day" {
  tab = open_game()
  play_a_day(tab)
  tab.type("Replay time", "60")
  click_person_at(tab, 120, 20)
  expect tab.count(css(".portrait")) == 1
  tab.click("Next morning")
  tab.click("Open the stall")
  expect tab.count(css(".portrait")) == 0 and tab.is_visible("Pause")
}

test "the list of visitors agrees with the report, and replays a visit" {
  tab = open_game()
  play_a_day(tab)
  tab.type(css(".guests input[type=search]"), "Bought")
  wait(1s)
  spent = tab.texts(css(".guests tbody td:last-child"))
  expect spent.size == 19
  expect spent.sum(text => text.replace("₺", "").to_int() else panic("not a sum")) == 241
  first_regular = tab.texts(css(".guests tbody tr", showing: "Regular"))[0]
  expect first_regular.ends_with("Regular 10:00 Bought Got their cone in good time 156 ₺13")
  name = css(".guests tbody tr:first-child .link")
  tab.type("Replay time", "900")
  tab.click(name)
  expect tab.texts(css(".portrait h2")) == tab.texts(name)
  expect gauges(tab)[0].starts_with("10:0")
}

test "the first evening lists 220 different names" {
  tab = open_game()
  play_a_day(tab)
  expect Set.of(listed(tab, ".link")).size == 220
}

// With no teasing only the regulars buy, and the calendar has 74 of them.
test "the season ends after ten days, and another can begin" {
  set_time_limit(120s)
  tab = resume(season_after(9, flat_plan(0), []))
  set_plan(tab, [0, 0, 0, 0, 0])
  play_a_day(tab)
  tab.click("End the season")
  expect tab.is_visible("Summer is over, Apprentice") and tab.count(css(".market")) == 0
  expect tab.is_visible("You took ₺740, and all 74 buyers got their cone in the end.")
  rows = tab.texts(css(".ledger tbody tr"))
  expect rows.size == 10 and rows[6] == "7 Heat wave 12 0 338 350 ₺120"
  tab.click("Play another season")
  tab.click("Cancel")
  expect tab.texts(css(".ledger tbody tr")) == rows
  tab.click("Play another season")
  tab.click("Start over")
  expect tab.is_visible("Day 1 of 10") and tab.count(css(".market")) == 1
}

test "starting over asks first" {
  tab = resume(season_after(1, flat_plan(0), []))
  expect tab.texts(css(".standing p"))
    == ["You've taken ₺70 this season. It takes ₺2,500 to be a Seafront Joker."]
  tab.click("New season")
  tab.press("escape")
  expect tab.is_visible("₺70 to spend")
  tab.click("New season")
  tab.click("Start over")
  expect tab.is_visible("₺0 to spend")
}

test "keys pause the day and set its speed" {
  tab = open_game()
  tab.press_in("Open the stall", "enter")
  tab.press("4")
  tab.press("p")
  expect tab.is_visible("Play") and tab.attribute("4×", "aria-pressed") == "true"
}

test "a key follows someone while the stall is open" {
  tab = open_game()
  tab.press_in("Open the stall", "enter")
  tab.press("n")
  expect tab.count(css(".portrait")) == 1
  tab.press_in("Stop following", "enter")
  expect tab.count(css(".portrait")) == 0
}

test "the keys reach everyone in the picture, from left to right and back" {
  set_time_limit(120s)
  moment = each(0, 1060, 1437)
  var today = season_after(0, Plan {}, []).begin(:opening)
  for _ in 0..=moment { today.advance(Plan {}) }
  present = today.visitors.filter(guest => guest.is_present())
  names = present.sorted_by(guest => (guest.at.x, guest.at.y)).map(guest => guest.person.name)

  // The first moment is live, and the others are in the replay. Nobody is left in the last.
  tab = open_game()
  tab.click("Open the stall")
  tab.press("p")
  if moment > 0 {
    tab.click("Skip to evening")
    tab.type("Replay time", "{moment}")
  }

  for name in names {
    tab.press("n")
    expect tab.texts(css(".portrait h2")) == [name]
  }

  tab.press("n")
  expect tab.texts(css(".portrait h2")).first() == names.first()
  for name in reverse names {
    tab.press("b")
    expect tab.texts(css(".portrait h2")) == [name]
  }
}

test "the busiest day plays with a full kit" {
  set_time_limit(120s)
  tab = resume(season_after(9, Plan { counts: [5, 2, 1, 1, 1] }, shopping_list))
  tab.click("Open the stall")
  tab.click("4×")
  wait(8s)
  tab.click("Skip to evening")
  expect tab.texts(css(".total")) == ["Visitors 600"] and tab.count(css(".dots i")) == 600
  reasons = tab.texts(css(".reasons span"))
  expect reasons.sum(text => text.to_int() else panic("not a count")) == 600
  expect tab.is_visible("1–25 of 600")

  // The season's books repeat the evening's report.
  counts = tab.texts(css("aside h3 span")).join(" ")
  took = tab.texts(css(".takings"))[0].replace("You took ", "")
  tab.click("End the season")
  tab.reload()
  expect tab.texts(css(".ledger tbody tr"))[9] == "10 Lantern festival {counts} {took}"
}

test "the way to start shows without scrolling, and nothing spills sideways" {
  (across, down) = each((1366, 640), (820, 1100), (360, 740))
  tab = open_game()
  tab.resize(across, down)
  button = tab.bounding_box("Open the stall")
  expect button.y + button.height <= F64(down) and not tab.overflows_horizontally(css("html"))
}

test "random clicking breaks nothing" {
  set_time_limit(180s)
  tab = open_game()
  if each(false, true) { play_a_day(tab) }
  tab.run_random_steps(40)
}

test "the replay's gauges, chart and shadows show the day as it stood at that moment" {
  var today = season_after(0, Plan {}, []).begin(:opening)
  for _ in 0..=1060 { today.advance(Plan {}) }
  counts = [
    today.crowd().size,
    today.line().size,
    today.visitors.count(visitor => visitor.cones == 1),
  ]
  expect Set.of(counts).size == 3

  tab = open_game()
  play_a_day(tab)
  tab.type("Replay time", "1060")
  expect gauges(tab)[0] == "18:50" and gauges(tab)[1..4] == counts.map(count => "{count}")
  ratio = charted(tab, "path.crowd", 1060) / charted(tab, "path.line", 1060)
  expect ratio.is_near(F64(counts[0]) / F64(counts[1]), 0.02)

  // The ground just behind the leftmost spectator is darker than the ground beside that.
  spot = today.crowd().min_by(body => body.at.x)?.at else panic("there's a crowd")
  behind = color_on_ground(tab, spot.x * 9 / 8, spot.y * 9 / 8)
  expect behind.b + 20 < color_on_ground(tab, spot.x * 9 / 8, spot.y - 80).b
}

// How high one of the chart's outlines is at a tick of the first day, which has 1,437 of them.
fn charted(tab: BrowserTab, outline: Str, tick: Int) -> F64 {
  path = tab.attribute(css(outline), "d") else panic("there's no outline")
  var rise = 0.0
  for step in path.split('H') {
    (across, some(down)) = step.cut('V') else continue
    (some(x), some(y)) = (across.to_float(), down.to_float()) else continue
    if x <= 900.0 * F64(tick) / 1437.0 { rise = 62.0 - y }
  }

  rise
}
