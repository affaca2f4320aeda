// What a second press does, when it comes right after the first.
import test_tabs { BrowserTab, css, wait }
import ./driver { open_on, play_a_day, price_labels, prices_shown, set_plan, set_prices }

with test_tabs

const laptop = (1366, 768)
const phone = (390, 844)

// The spot in the window that's a share of the way across a target and down it.
fn spot_on(tab: BrowserTab, target: Str, across: F64 = 0.5, down: F64 = 0.5) -> (F64, F64) {
  tab.hover(target)
  box = tab.bounding_box(target)
  (box.x + across * box.width, box.y + down * box.height)
}

// Presses whatever is at a spot in the window, with a finger on the phone and otherwise a mouse.
fn press(tab: BrowserTab, screen: (Int, Int), spot: (F64, F64)) {
  down = spot.1 - tab.bounding_box(css("html")).y
  if screen == phone {
    tab.finger_down(css("html"), spot.0, down)
    tab.finger_up()
  } else {
    tab.point_at(css("html"), spot.0, down)
    tab.pointer_down()
    tab.pointer_up()
  }
}

test "a double press on Next morning is just the next morning" {
  set_time_limit(120s)
  (screen, counts, price, takings) =
    each((laptop, [5, 2, 1, 1, 1], 20, 102), (laptop, [0; 5], 10, 70), (phone, [0; 5], 10, 70))
  tab = open_on(screen, has_touch: screen == phone)
  set_plan(tab, counts)
  set_prices(tab, [price; 5])
  play_a_day(tab)
  (saved, spot) = (tab.stored(:local, "plan"), spot_on(tab, "Next morning"))
  press(tab, screen, spot)
  wait(120ms)
  press(tab, screen, spot)
  expect tab.is_visible("Day 2 of 10") and tab.is_visible("Open the stall")
  expect prices_shown(tab) == ["₺{price}"; 5] and tab.stored(:local, "plan") == saved
  expect tab.texts(css(".purse")) == ["₺{takings} to spend"]

  wait(1s)
  press(tab, screen, spot_on(tab, price_labels[4], across: 0.99))
  expect prices_shown(tab)[4] == "₺30"
}
