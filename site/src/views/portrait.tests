// The card of whoever is followed: what it says, and where it lies.
import test_tabs { BrowserTab, css, wait }
import ../driver {
  follow, gauges, open_game, paused_at, play_a_day, play_until, resume, set_tricks,
}
import ../rules/helpers { morning_of, tapered_tricks }
import ../screens { board_in, is_inside, laptop, on_canvas, short_phone, whole }

with test_tabs

test "a card says who someone is and how hungry, and that they've seen nothing yet" {
  tab = open_game()
  tab.click("Open the stall")
  tab.press("p")
  expect gauges(tab)[0] == "10:00"
  for (name, kind) in [
    ("Mehmet B.", "Local child, hungry"),
    ("Ravi E.", "Tourist, peckish"),
    ("Rosa C.", "Tourist, starving"),
    ("Kenji V.", "Tourist, hardly hungry"),
    ("Dalia A.", "Regular, hungry"),
  ] {
    follow(tab, name)
    expect tab.texts(css(".portrait small")) == [kind, "They haven't seen a trick today."]
  }
}

// The stage is at its smallest just past 700 and 1,000, where the layout changes.
const widths = [320, 390, 700, 701, 768, 1000, 1001, 1024, 1140, 1366, 1920]

fn expect_clear_card(tab: BrowserTab) {
  card = tab.bounding_box(css(".portrait"))
  expect not card.overlaps(board_in(tab)) and not card.overlaps(tab.bounding_box(css(".gauges")))
  expect is_inside(card, tab.bounding_box(css(".stage")))
  expect not tab.overflows_horizontally(css("html"))
}

test "at any width, the card is clear of the board and the gauges, and a finger can send away" {
  set_time_limit(180s)
  tab = open_game(screen: laptop, has_touch: true)
  play_until(tab, "12:20")
  follow(tab, "Oscar O.")
  for width in widths {
    tab.resize(width, 768)
    expect_clear_card(tab)
    expect is_inside(tab.bounding_box("Send away"), tab.bounding_box(css(".portrait")))
  }

  tab.resize(short_phone.0, short_phone.1)
  tab.tap("Stop following")
  (across, down) = on_canvas(tab, 290, 0, rise: 40.0)
  tab.finger_down(css(".stage canvas"), across, down)
  tab.finger_up()
  button = tab.bounding_box("Send away")
  expect tab.texts(css(".portrait h2")) == ["Oscar O."] and is_inside(button, whole(short_phone))
  tab.tap("Send away")
  expect tab.is_visible("Leaving")
}

test "a story that's too long for the card scrolls, and leaves the button where it is" {
  set_time_limit(180s)
  tab = paused_at("12:20")
  tab.resize(1001, 768)
  follow(tab, "Oscar O.")
  (button, story) = (tab.bounding_box("Send away"), tab.bounding_box(css(".portrait ol")))
  expect not is_inside(tab.bounding_box(css(".portrait li:last-child")), story)
  tab.scroll_by(css(".portrait ol"), 0.0, 1000.0)
  wait(1s)
  last = tab.bounding_box(css(".portrait li:last-child"))
  expect last.y + last.height <= story.y + story.height + 1.0
  expect tab.bounding_box("Send away") == button
}

test "the replay's card is clear too, with the festival's larger figures in the gauges" {
  set_time_limit(240s)
  tab = resume(morning_of(:festival))
  set_tricks(tab, tapered_tricks)
  play_a_day(tab)
  tab.type("Replay time", "1150")
  tab.press_in("Play", "b")
  expect gauges(tab)[4].contains(",")
  for width in widths {
    tab.resize(width, 768)
    expect_clear_card(tab)
  }
}
