import test_tabs { BoundingBox, BrowserTab, css, open_blank_tab }
import ../driver { open_game, tab_to_ware }

with test_tabs

const laptop = (1366, 768)
const phone = (390, 800)

fn is_inside(box: BoundingBox, screen: (Int, Int)) -> Bool {
  box.x.round() >= 0.0
    and box.y.round() >= 0.0
    and (box.x + box.width).round() <= F64(screen.0)
    and (box.y + box.height).round() <= F64(screen.1)
}

fn row(title: Str) -> Text { css(".market li", showing: title) }

// The whole of a picture is on the screen, and so is the whole row, which has its button in it.
fn expect_tryout_with(tab: BrowserTab, title: Str, screen: (Int, Int)) {
  ware = tab.bounding_box(row(title))
  pictures = tab.bounding_boxes(css("canvas"))
  expect is_inside(ware, screen) and pictures.any(picture => is_inside(picture, screen))
  expect not pictures.any(picture => picture.overlaps(ware))
}

test "a trick far down the shop is tried out in view" {
  (screen, title) = each((laptop, "The Sky Toss"), (phone, "Upside Down"))
  tab = open_game()
  tab.resize(screen.0, screen.1)
  tab_to_ware(tab, title)
  expect_tryout_with(tab, title, screen)
}

fn open_on(screen: (Int, Int), has_touch: Bool = false) -> BrowserTab {
  tab = open_blank_tab()
  if has_touch { tab.add_touch_screen() }
  tab.visit("/")
  tab.set_frame_rate(5)
  tab.resize(screen.0, screen.1)
  tab
}

type Way = tabbing | pointing | tapping

test "every row is in view with its tryout, however it's reached" {
  set_time_limit(120s)
  (screen, way) = (each(laptop, phone), Way.all[each(0..3)])
  tab = open_on(screen, has_touch: way == :tapping)
  titles = tab.texts(css(".market li b"))
  expect titles.size == 15
  for title in titles {
    match way {
      :tabbing => tab_to_ware(tab, title)
      :pointing => tab.hover(row(title))
      :tapping => tab.tap(row(title))
    }

    expect_tryout_with(tab, title, screen)
  }
}
