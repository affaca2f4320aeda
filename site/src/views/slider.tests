// What a finger does to the page's sliders, on a phone.
import test_tabs { BrowserTab, css, wait }
import ../driver { gauges, open_game, play_a_day, price_labels, prices_shown, totals }
import ../screens { phone }

with test_tabs

const page = css(".page")

// All that the sliders have set: their thumbs, their figures, the gauges and the saved plan.
fn settings(tab: BrowserTab) -> List<Text> {
  sliders(tab).map(slider => tab.value(slider))
    + tab.texts(css(".order, .gauges, .pause"))
    + [tab.stored(:local, "plan") else "none saved"]
}

fn sliders(tab: BrowserTab) -> List<Text> {
  var found = List<Text>()
  for row in 1..=tab.count(css(".order")) {
    for nth in [1, 2] {
      found.push(css(".order:nth-child({row}) input:nth-of-type({nth})"))
    }
  }

  if tab.count(css(".timeline")) == 1 { found.push("Replay time") }
  expect found.size == tab.count(css("input[type=range]"))
  found
}

fn number(tab: BrowserTab, slider: Str, name: Str) -> F64 {
  tab.attribute(slider, name)?.to_float() else panic("a slider has a range")
}

// How far along the slider the middle of its thumb is.
fn thumb_of(tab: BrowserTab, slider: Str) -> F64 {
  (low, high) = (number(tab, slider, "min"), number(tab, slider, "max"))
  value = tab.value(slider).to_float() else panic("a slider holds a number")
  8.0 + (tab.bounding_box(slider).width - 16.0) * (value - low) / (high - low)
}

// Moves a finger through `path`, which is measured from where it landed. Nothing may be set at any
// point on the way. Returns how far the page scrolled.
fn swipe(tab: BrowserTab, slider: Str, across: F64, path: [(F64, F64)]) -> F64 {
  before = settings(tab)
  tab.finger_down(slider, across, 12.0)
  top = tab.bounding_box(page).y
  expect settings(tab) == before
  for (right, down) in path {
    tab.finger_move(slider, across + right, 12.0 + down)
    expect settings(tab) == before
  }

  tab.finger_up()
  expect settings(tab) == before
  top - tab.bounding_box(page).y
}

fn room_below(tab: BrowserTab) -> F64 {
  box = tab.bounding_box(page)
  box.y + box.height - F64(phone.1)
}

test "a swipe up from the first price's track scrolls the page, and leaves the price alone" {
  set_time_limit(120s)
  tab = open_game(screen: phone, has_touch: true)
  track = tab.bounding_box(price_labels[0])
  (across, down) = (234.0 - track.x, track.height / 2.0)
  tab.finger_down(price_labels[0], across, down)
  tab.finger_move(price_labels[0], across, down - 300.0)
  tab.finger_up()
  expect tab.bounding_box(price_labels[0]).y < track.y - 200.0
  expect prices_shown(tab) == ["₺10"; 5]
  play_a_day(tab)
  expect tab.is_visible("You took ₺241")
}

test "a swipe up from any slider's track or thumb scrolls the page, and sets nothing" {
  set_time_limit(240s)
  tab = open_game(screen: phone, has_touch: true)
  is_open = each(false, true)
  if is_open {
    for label in ["Open the stall", "Pause"] { tab.click(label) }
  }

  for slider in sliders(tab) {
    for across in [207.0, thumb_of(tab, slider)] {
      tab.hover(css("h1"))
      expect swipe(tab, slider, across, [(0.0, -300.0)]) > 100.0 or room_below(tab) < 1.0
    }
  }

  tab.reload()
  expect tab.texts(css(".order b")) == ["4 tricks", "3 tricks", "3 tricks", "2 tricks", "2 tricks"]
  expect prices_shown(tab) == ["₺10"; 5]
  play_a_day(tab)
  expect totals(tab) == ["You took ₺241", "19", "37", "164", "220"]
}

test "nor does a swipe that slants, wavers or turns, on the plan or on the replay's chart" {
  set_time_limit(240s)
  tab = open_game(screen: phone, has_touch: true)
  slider = each(price_labels[0], "Replay time")
  if slider == "Replay time" {
    play_a_day(tab)
    tab.type(slider, "100")
  }

  paths: List<List<(F64, F64)>> = [
    [(-120.0, -160.0)],
    [(-150.0, -160.0)],
    [(10.0, 0.0), (10.0, -200.0)],
    [(0.0, -60.0), (-150.0, -60.0)],
    [(0.0, -24.0)],
  ]
  for path in paths {
    tab.hover(css("h1"))
    expect swipe(tab, slider, 207.0, path) > 0.0
  }

  // At just 45 degrees, it's up to the browser whether the page scrolls.
  _ = swipe(tab, slider, 207.0, [(-160.0, -160.0)])

  // The page is at its top, so this one has nowhere to scroll to.
  tab.scroll_by(css("h1"), 0.0, -1000.0)
  expect swipe(tab, slider, 207.0, [(0.0, 25.0)]) == 0.0
}

test "a finger that rests on a slider before it scrolls sets nothing for even a tick of the day" {
  set_time_limit(120s)
  tab = open_game(screen: phone, has_touch: true)
  tab.click("Open the stall")
  tab.finger_down(each(price_labels[0], "Nobody waiting"), 10.0, 12.0)
  wait(8s)
  expect gauges(tab)[5] == "₺10" and gauges(tab)[0] >= "10:35"
  tab.cancel_touch()
  tab.click("Skip to evening")
  expect totals(tab) == ["You took ₺241", "19", "37", "164", "220"]
}

test "a tap sets a slider, and a sideways drag sets it all along the way" {
  set_time_limit(120s)
  (tab, slider) = (open_game(screen: phone, has_touch: true), price_labels[0])
  tab.finger_down(slider, tab.bounding_box(slider).width - 18.0, 12.0)
  tab.finger_up()
  expect prices_shown(tab)[0] == "₺29" and tab.value(slider) == "29"
  tab.reload()
  expect prices_shown(tab)[0] == "₺29"

  tab.finger_down(slider, thumb_of(tab, slider), 12.0)
  tab.finger_move(slider, 122.0, 20.0)
  expect prices_shown(tab)[0] == "₺17"
  tab.finger_move(slider, 0.0, 12.0)
  tab.finger_up()
  expect prices_shown(tab)[0] == "₺5" and tab.value(slider) == "5"
  tab.reload()
  expect prices_shown(tab) == ["₺5", "₺10", "₺10", "₺10", "₺10"]
}

test "a tap that just misses a slider sets it too" {
  set_time_limit(120s)
  tab = open_game(screen: phone, has_touch: true)
  (row, track) = (css(".order:first-child"), tab.bounding_box(price_labels[0]))
  corner = tab.bounding_box(row)
  tab.finger_down(row, 234.0 - corner.x, track.y + track.height + 3.0 - corner.y)
  tab.finger_up()
  expect prices_shown(tab)[0] == "₺26"
}

test "after a swipe, the keys and the mouse still set that slider" {
  set_time_limit(120s)
  (tab, slider) = (open_game(screen: phone, has_touch: true), price_labels[0])
  _ = swipe(tab, slider, 207.0, [(0.0, -300.0)])
  tab.press_in(slider, "right")
  expect prices_shown(tab)[0] == "₺11"
  tab.point_at(slider, 207.0, 12.0)
  tab.pointer_down()
  expect prices_shown(tab)[0] == "₺26"
  tab.point_at(slider, 0.0, -100.0)
  tab.pointer_up()
  expect prices_shown(tab)[0] == "₺5"
}

test "after a swipe or a tap on the chart, its needle goes on with the replay" {
  set_time_limit(120s)
  (tab, slider) = (open_game(screen: phone, has_touch: true), "Replay time")
  play_a_day(tab)
  if each(false, true) {
    _ = swipe(tab, slider, 207.0, [(0.0, -100.0)])
  } else {
    tab.tap(slider)
    expect gauges(tab)[0] == "15:59"
    tab.click("Play")
  }

  earlier = tab.value(slider)
  wait(2s)
  expect tab.value(slider) != earlier
}
