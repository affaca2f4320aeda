// Picking someone to follow. keys.tests does it with the keyboard.
import test_tabs { css }
import ../driver { open_game, play_a_day }
import ../screens { click_person_at }

with test_tabs

// The first customer has the stall to themselves, and so gets four tricks.
test "a click on someone tells their story, on a wide screen or a phone" {
  set_time_limit(120s)
  tab = open_game(screen: (each(1280, 390), 800))
  play_a_day(tab)
  tab.type("Replay time", "60")
  click_person_at(tab, 120, 20)
  story = tab.texts(css(".portrait li")).map(line => Text(line[6..]))
  expect story == [
    "Came for a cone, and agreed to ₺10",
    "Walked right up",
    "Paid ₺10",
    "Wow from 4 tricks: 48, 56, 24, 28",
    "Got a cone, and tipped ₺3",
  ]
  expect tab.count(css(".to-come")) == 1
  expect not tab.overflows_horizontally(css("html"))
  click_person_at(tab, 300, -400)
  expect tab.count(css(".portrait")) == 0
}

test "nobody is still followed on the next day" {
  tab = open_game()
  play_a_day(tab)
  tab.type("Replay time", "60")
  click_person_at(tab, 120, 20)
  expect tab.count(css(".portrait")) == 1
  tab.click("Next morning")
  tab.click("Open the stall")
  expect tab.count(css(".portrait")) == 0 and tab.is_visible("Pause")
}
