// Trying out something in the shop, on the stage and in the small picture beside its row.
import test_tabs { BrowserTab, TestColor, becomes_true, css, wait }
import ../driver { one_day_save, open_game, tab_to_ware }
import ../screens { Screen, color_on_ground, is_inside, laptop, short_phone, whole }

with test_tabs

fn row_of(title: Str) -> Text { css(".market li", showing: title) }

// The whole of a picture is on the screen, and so is the whole row, which has its button in it.
fn expect_tryout_with(tab: BrowserTab, title: Str, screen: Screen) {
  // The page scrolls by whole pixels, so a row at the edge may be out by less than half of one.
  in_view = whole(screen, margin: 0.49)
  ware = tab.bounding_box(row_of(title))
  pictures = tab.bounding_boxes(css("canvas"))
  expect is_inside(ware, in_view) and pictures.any(picture => is_inside(picture, in_view))
  expect not pictures.any(picture => picture.overlaps(ware))
  expect tab.texts(css(".tried b")) == [title]
}

test "pointing at a paddle lights the ground that it would reach" {
  tab = open_game()
  unlit = color_on_ground(tab, -620, 30)
  tab.hover(css(".market b", text: "Long paddle"))
  expect color_on_ground(tab, -620, 30).b > unlit.b + 20
  expect color_on_ground(tab, -720, 30) == unlit
  tab.hover(css("h1"))
  expect color_on_ground(tab, -620, 30) == unlit
}

test "tabbing to a paddle tries it out too" {
  tab = open_game()
  unlit = color_on_ground(tab, -620, 30)
  tab_to_ware(tab, "Long paddle")
  expect color_on_ground(tab, -620, 30).b > unlit.b + 20
  expect color_on_ground(tab, -720, 30) == unlit
  tab.focus("Open the stall")
  expect color_on_ground(tab, -620, 30) == unlit
}

test "a trick far down the shop is tried out in view" {
  (screen, title) = each((laptop, "The Sky Toss"), (short_phone, "Upside Down"))
  tab = open_game(screen: screen)
  tab_to_ware(tab, title)
  expect_tryout_with(tab, title, screen)
}

type Way = tabbing | pointing | tapping

test "every row is in view with its tryout, however it's reached" {
  set_time_limit(120s)
  (screen, way) = (each(laptop, short_phone), Way.all[each(0..3)])
  tab = open_game(screen: screen, has_touch: way == :tapping)
  titles = tab.texts(css(".market li b"))
  expect titles.size == 15
  for title in titles {
    match way {
      :tabbing => tab_to_ware(tab, title)
      :pointing => tab.hover(row_of(title))
      :tapping => tab.tap(row_of(title))
    }

    expect_tryout_with(tab, title, screen)
  }
}

// `x` and `y` are in the picture, which is 1200 across.
fn color_in_tryout(tab: BrowserTab, x: F64, y: F64) -> TestColor {
  scale = tab.bounding_box(css(".tryout canvas")).width / 1200.0
  tab.color_at(css(".tryout canvas"), x * scale, y * scale)
}

test "the picture has the top of The Sky Toss's throw, even from the longest paddle" {
  set_time_limit(120s)
  tab = open_game(screen: each(laptop, short_phone), season: one_day_save.replace("short", "mast"))
  tab_to_ware(tab, "The Sky Toss")

  // A throw takes two seconds, and its scoop is all that's pink so high in the sky.
  var is_seen = false
  for _ in 0..10 {
    wait(200ms)
    top = color_in_tryout(tab, 654.0, 31.0)
    if top.r > top.g + 30 { is_seen = true }
  }

  expect is_seen
}

test "the picture by a paddle's row lights the ground that it would reach" {
  tab = open_game(screen: short_phone)
  tab_to_ware(tab, "Short paddle")
  wait(400ms)
  unlit = color_in_tryout(tab, 191.0, 350.0)
  tab_to_ware(tab, "Long paddle")
  wait(400ms)
  expect color_in_tryout(tab, 191.0, 350.0).b > unlit.b + 20
}

test "a tap on the picture puts it away, and buys nothing that's behind it" {
  tab = open_game(screen: short_phone, has_touch: true, season: one_day_save)
  tab.tap(row_of("The Windmill"))
  (picture, button) = (css(".tryout canvas"), tab.bounding_box("Buy Upside Down for ₺120"))
  corner = tab.bounding_box(picture)
  expect corner.overlaps(button)
  tab.finger_down(picture, button.x + 20.0 - corner.x, button.y + 10.0 - corner.y)
  tab.finger_up()
  expect tab.count(picture) == 0 and tab.is_visible("₺241 to spend")
}

test "the picture goes and comes back with a row that's scrolled away" {
  tab = open_game(screen: short_phone)
  tab_to_ware(tab, "The Sky Toss")
  tab.hover(css("h1"))
  expect becomes_true(2s, () => tab.count(css(".tryout")) == 0)
  tab.hover(css(".market h2", text: "Paddles"))
  expect becomes_true(2s, () => tab.count(css(".tryout")) == 1)
  expect_tryout_with(tab, "The Sky Toss", short_phone)
}

test "a row that's tapped twice is still tried out" {
  tab = open_game(screen: short_phone, has_touch: true)
  for _ in 0..2 { tab.tap(row_of("The Windmill")) }
  expect_tryout_with(tab, "The Windmill", short_phone)
}

test "a tap on a price that's too dear tries out its row" {
  tab = open_game(screen: short_phone, has_touch: true)
  tab.tap(row_of("The Windmill"))
  tab.finger_down(row_of("The Long Stretch"), 300.0, 26.0)
  tab.finger_up()
  expect_tryout_with(tab, "The Long Stretch", short_phone)
}

test "a mouse that's at rest, with the rows scrolling under it, doesn't take the keys' tryout" {
  set_time_limit(120s)
  tab = open_game(screen: short_phone)
  tab.click(row_of("The Snatch"))
  for title in tab.texts(css(".market li b")) {
    tab_to_ware(tab, title)
    wait(200ms)
    expect_tryout_with(tab, title, short_phone)
  }
}

test "when the pointer leaves the shop, the tryout is of a row that was tabbed to, or of none" {
  tab = open_game(screen: laptop)
  tab_to_ware(tab, "The Sky Toss")
  tab.hover(row_of("The Snatch"))
  tab.hover(css(".market h2", text: "Tricks"))
  expect_tryout_with(tab, "The Sky Toss", laptop)
  tab.click(row_of("The Snatch"))
  tab.hover(css(".market h2", text: "Tricks"))
  expect tab.count(css(".tryout")) == 0
}

test "a row that's bought is still tried out, however it's bought" {
  way = Way.all[each(0..3)]
  tab = open_game(screen: short_phone, has_touch: way == :tapping, season: one_day_save)

  // This scrolls past the whole row, where a click would stop as soon as its button showed.
  tab.hover(css(".market h2", text: "Paddles"))
  button = "Buy Upside Down for ₺120"
  match way {
    :tabbing => tab.press_in(button, "enter")
    :pointing => tab.click(button)
    :tapping => tab.tap(button)
  }

  expect tab.is_visible("₺121 to spend")
  expect_tryout_with(tab, "Upside Down", short_phone)
}
