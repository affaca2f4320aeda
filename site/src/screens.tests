// The screens that the page tests use, and where things are on them. The picture's numbers are the
// tests' own, and not those in paint/, so that a slip there isn't repeated here.
import test_tabs { BoundingBox, BrowserTab, TestColor, css, wait }
import ./paint/stall { board_center, board_size }

// A window's width and height.
pub type Screen = (Int, Int)

pub const laptop = (1366, 768)
pub const phone = (390, 844)

// This has less room, so it's the one to check that something is in view.
pub const short_phone = (390, 800)

pub fn whole(screen: Screen, margin: F64 = 0.0) -> BoundingBox {
  (width, height) = (F64(screen.0) + 2.0 * margin, F64(screen.1) + 2.0 * margin)
  BoundingBox { x: -margin, y: -margin, width, height }
}

pub fn is_inside(inner: BoundingBox, outer: BoundingBox) -> Bool {
  outer.x <= inner.x
    and outer.y <= inner.y
    and inner.x + inner.width <= outer.x + outer.width
    and inner.y + inner.height <= outer.y + outer.height
}

// Where on the canvas a point of the picture is. The picture is 1,200 by 700, and a narrow canvas
// cuts off mostly its left.
fn cropped(canvas: BoundingBox, x: F64, y: F64) -> (F64, F64) {
  scale = canvas.height / 700.0
  (x * scale - 0.85 * (1200.0 * scale - canvas.width), y * scale)
}

// Where on the canvas a spot of ground is, or a point that's `rise` above it in the picture.
pub fn on_canvas(tab: BrowserTab, x: Int, y: Int, rise: F64 = 0.0) -> (F64, F64) {
  canvas = tab.bounding_box(css(".stage canvas"))
  cropped(canvas, 600.0 + 0.66 * F64(x), 338.0 + 0.39 * F64(y) - rise)
}

// Where in the window the chalkboard is.
pub fn board_in(tab: BrowserTab) -> BoundingBox {
  canvas = tab.bounding_box(css(".stage canvas"))
  (start, end) = (board_center - board_size / 2.0, board_center + board_size / 2.0)
  (left, top) = cropped(canvas, start.x, start.y)
  (right, bottom) = cropped(canvas, end.x, end.y)
  BoundingBox { x: canvas.x + left, y: canvas.y + top, width: right - left, height: bottom - top }
}

pub fn color_on_ground(tab: BrowserTab, x: Int, y: Int, rise: F64 = 0.0) -> TestColor {
  wait(400ms)
  (across, down) = on_canvas(tab, x, y, rise: rise)
  tab.color_at(css(".stage canvas"), across, down)
}

pub fn click_person_at(tab: BrowserTab, x: Int, y: Int) {
  (across, down) = on_canvas(tab, x, y, rise: 40.0)
  tab.point_at(css(".stage canvas"), across, down)
  tab.pointer_down()
  tab.pointer_up()
}
