// The keyboard's shortcuts.
import test_tabs { css }
import ./driver { open_game }
import ./rules/helpers { season_after }
import ./rules/plan { Plan }

with test_tabs

test "keys pause the day and set its speed" {
  tab = open_game()
  tab.press_in("Open the stall", "enter")
  tab.press("4")
  tab.press("p")
  expect tab.is_visible("Play") and tab.attribute("4×", "aria-pressed") == "true"
}

test "a key follows someone while the stall is open" {
  tab = open_game()
  tab.press_in("Open the stall", "enter")
  tab.press("n")
  expect tab.count(css(".portrait")) == 1
  tab.press_in("Stop following", "enter")
  expect tab.count(css(".portrait")) == 0
}

test "the keys reach everyone in the picture, from left to right and back" {
  set_time_limit(120s)
  moment = each(0, 1060, 1437)
  var today = season_after(0, Plan {}, []).begin(:opening)
  for _ in 0..=moment { today.advance(Plan {}) }
  present = today.visitors.filter(guest => guest.is_present())
  names = present.sorted_by(guest => (guest.at.x, guest.at.y)).map(guest => guest.person.name)

  // The first moment is live, and the others are in the replay. Nobody is left in the last.
  tab = open_game()
  tab.click("Open the stall")
  tab.press("p")
  if moment > 0 {
    tab.click("Skip to evening")
    tab.type("Replay time", "{moment}")
  }

  for name in names {
    tab.press("n")
    expect tab.texts(css(".portrait h2")) == [name]
  }

  tab.press("n")
  expect tab.texts(css(".portrait h2")).first() == names.first()
  for name in reverse names {
    tab.press("b")
    expect tab.texts(css(".portrait h2")) == [name]
  }
}
