// What a second press does, when it comes right after the first.
import json
import test_tabs { BrowserTab, becomes_true, css, role, wait }
import ./driver {
  follow, gauges, one_day_save, open_game, play_a_day, price_labels, prices_shown, set_prices,
  set_tricks, ten_day_save,
}
import ./rules/helpers { flat_plan, season_after, tapered_tricks }
import ./screens { Screen, laptop, phone }

with test_tabs

// The spot in the window that's a share of the way across a target.
fn spot_on(tab: BrowserTab, target: Str, across: F64 = 0.5) -> (F64, F64) {
  tab.hover(target)
  box = tab.bounding_box(target)
  (box.x + across * box.width, box.y + box.height / 2.0)
}

// A step needs an element to measure a spot from, and a dialog covers all the others.
fn locate(tab: BrowserTab, spot: (F64, F64)) -> (Text, F64, F64) {
  cover = css(if tab.count(css("dialog")) == 1 { "dialog" } else { "html" })
  box = tab.bounding_box(cover)
  (cover, spot.0 - box.x, spot.1 - box.y)
}

// Presses whatever is at a spot in the window, with a finger on the phone and otherwise a mouse.
fn press(tab: BrowserTab, screen: Screen, spot: (F64, F64)) {
  (cover, x, y) = locate(tab, spot)
  if screen == phone {
    tab.finger_down(cover, x, y)
    tab.finger_up()
  } else {
    tab.point_at(cover, x, y)
    tab.pointer_down()
    tab.pointer_up()
  }
}

test "a double press on Next morning is just the next morning" {
  set_time_limit(120s)
  no_tricks = flat_plan(0).counts
  (screen, counts, price, takings) =
    each((laptop, tapered_tricks, 20, 102), (laptop, no_tricks, 10, 70), (phone, no_tricks, 10, 70))
  tab = open_game(screen: screen, has_touch: screen == phone)
  set_tricks(tab, counts)
  set_prices(tab, [price; 5])
  play_a_day(tab)
  (saved, spot) = (tab.stored(:local, "plan"), spot_on(tab, "Next morning"))
  press(tab, screen, spot)
  wait(120ms)
  press(tab, screen, spot)
  expect tab.is_visible("Day 2 of 10") and tab.is_visible("Open the stall")
  expect prices_shown(tab) == ["₺{price}"; 5] and tab.stored(:local, "plan") == saved
  expect tab.texts(css(".purse")) == ["₺{takings} to spend"]

  wait(1s)
  press(tab, screen, spot_on(tab, price_labels[4], across: 0.99))
  expect prices_shown(tab)[4] == "₺30"
}

// Each button that changes what's under the pointer.
table Button | label: Str {
  open       | "Open the stall"
  skip       | "Skip to evening"
  unfollow   | "Stop following"
  send_away  | "Send away"
  follow     | "Follow Dalia A."
  next       | "Next morning"
  finish     | "End the season"
  buy        | "Buy Upside Down for ₺120"
  abandon    | "New season"
  again      | "Play another season"
  start_over | "Start over"
  cancel     | "Cancel"
  dismiss    | "Dismiss"
}

fn bring_up(tab: BrowserTab, button: Button) {
  tab.store(:local, "plan", json.encode(flat_plan(if button == :send_away { 6 } else { 0 })))
  save = match button {
    :finish => json.encode(season_after(9, flat_plan(0), []))
    :again => Text(ten_day_save)
    :buy | :abandon | :start_over | :cancel => Text(one_day_save)
    :dismiss => Text("not JSON")
    else => json.encode(season_after(0, flat_plan(0), []))
  }

  tab.store(:local, "season", save)
  tab.reload()
  tab.set_frame_rate(5)
  match button {
    :skip => tab.press_in("Open the stall", "enter")
    :unfollow | :send_away => {
      tab.press_in("Open the stall", "enter")
      tab.press(if button == :send_away { "4" } else { "p" })
      if button == :send_away {
        expect becomes_true(20s, () => gauges(tab)[2] != "0")
        tab.press("p")
      }

      for _ in 0..80 {
        if tab.count(role(:button, button.label)) == 1 { break }
        tab.press("b")
      }
    }
    :follow | :next | :finish => play_a_day(tab)
    :start_over | :cancel => tab.press_in("New season", "enter")
    else => {}
  }

  wait(1s)
}

// All that the page shows, and all that it has saved.
fn state_of(tab: BrowserTab) -> List<Text> {
  saved = tab.stored_keys(:local).filter_map(key => tab.stored(:local, key))
  [tab.screen(), "{tab.count(css(":focus"))} focused"] + saved
}

test "after any button that changes what's under the pointer, a second press does nothing" {
  set_time_limit(400s)
  (button, screen) = (Button.all[each(0..Button.all.size)], each(laptop, phone))
  tab = open_game(screen: screen, has_touch: screen == phone)
  bring_up(tab, button)
  (before, spot) = (state_of(tab), spot_on(tab, button.label, across: 0.7))
  press(tab, screen, spot)
  wait(290ms)

  // No hand comes down on the very same pixel twice, and just moving a mouse may try out a row.
  beside = (spot.0 + 3.0, spot.1)
  (cover, x, y) = locate(tab, beside)
  if screen == laptop { tab.point_at(cover, x, y) }
  pressed = state_of(tab)
  expect pressed != before
  press(tab, screen, beside)
  expect state_of(tab) == pressed
}

test "a double tap on a tryout puts it away, and buys nothing that was behind it" {
  tab = open_game(screen: phone, has_touch: true, season: one_day_save)
  tab.tap(css(".market li", showing: "The Windmill"))
  wait(1s)
  button = tab.bounding_box("Buy Upside Down for ₺120")
  expect tab.bounding_box(css(".tryout canvas")).overlaps(button)
  for _ in 0..2 {
    press(tab, phone, (button.x + 20.0, button.y + 10.0))
    wait(120ms)
  }

  expect tab.count(css(".tryout")) == 0 and tab.is_visible("₺241 to spend")
}

// "Next morning" gives way to the price for "5–7 waiting".
test "a press counts once 0.3 seconds are up, or at once if it's on another spot" {
  set_time_limit(120s)
  screen = each(laptop, phone)
  (pause, leftward, counts) = each((290ms, 20.0, false), (310ms, 0.0, true), (0ms, 40.0, true))
  tab = open_game(screen: screen, has_touch: screen == phone)
  set_tricks(tab, [0; 5])
  play_a_day(tab)
  spot = spot_on(tab, "Next morning")
  press(tab, screen, spot)
  wait(pause)
  press(tab, screen, (spot.0 - leftward, spot.1))
  expect (prices_shown(tab)[3] != "₺10") == counts
}

test "quick presses all count on a button that stays where it is" {
  set_time_limit(120s)
  screen = each(laptop, phone)
  tab = open_game(screen: screen, has_touch: screen == phone)
  play_a_day(tab)
  spot = spot_on(tab, "Pause")
  for shown in ["Play", "Pause", "Play"] {
    press(tab, screen, spot)
    expect tab.texts(css(".pause")) == [shown]
    wait(120ms)
  }
}
