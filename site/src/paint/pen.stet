// The picture's size, how the promenade maps onto it, and the few shapes that it's all made from.
import browser
import math { tau }
import ../rules/sight { Spot }

pub type Pen = CanvasRenderingContext2D

pub const width = 1200.0
pub const height = 700.0
pub const ink = "#33222b"

pub data Point { x: F64, y: F64 }
pub Point is vector

pub fn at(x: F64, y: F64) -> Point { Point { x, y } }

// Pixels to a centimeter. The ground is seen at a slant, so it's squashed from front to back.
pub const ground_scale = at(0.66, 0.39)
pub const stage_point = at(600.0, 338.0)

pub fn project(spot: Spot) -> Point {
  stage_point + at(F64(spot.x) * ground_scale.x, F64(spot.y) * ground_scale.y)
}

pub fn oval(pen: Pen, color: Str, x: F64, y: F64, across: F64, down: F64) {
  pen.fill_style = color
  pen.begin_path()
  pen.ellipse(x, y, across, down, 0, 0, tau)
  pen.fill()
}

pub fn disc(pen: Pen, color: Str, x: F64, y: F64, radius: F64) {
  oval(pen, color, x, y, radius, radius)
}

pub fn slab(pen: Pen, color: Str, x: F64, y: F64, across: F64, down: F64, corner: F64 = 0.0) {
  pen.fill_style = color
  pen.begin_path()
  pen.round_rect(x, y, across, down, corner)
  pen.fill()
}

pub fn polygon(pen: Pen, color: Str, corners: [Point]) {
  pen.fill_style = color
  pen.begin_path()
  for corner in corners { pen.line_to(corner.x, corner.y) }
  pen.fill()
}

// A line, whose middle hangs down by `sag`.
pub fn cord(pen: Pen, color: Str, thickness: F64, from: Point, to: Point, sag: F64 = 0.0) {
  pen.stroke_style = color
  pen.line_width = thickness
  pen.begin_path()
  pen.move_to(from.x, from.y)
  pen.quadratic_curve_to((from.x + to.x) / 2.0, (from.y + to.y) / 2.0 + 2.0 * sag, to.x, to.y)
  pen.stroke()
}

pub fn words(pen: Pen, color: Str, size: Int, text: Str, x: F64, y: F64) {
  pen.fill_style = color
  pen.font = "bold {size}px system-ui, sans-serif"
  pen.fill_text(text, x, y)
}

// Runs `draw` with the origin moved to `origin`, and then puts the pen back as it was.
pub fn placed(pen: Pen, origin: Point, draw: fn(), scale: F64 = 1.0, turn: F64 = 0.0) {
  pen.save()
  pen.translate(origin.x, origin.y)
  pen.scale(scale, scale)
  pen.rotate(turn)
  draw()
  pen.restore()
}

// A number from 0 to 1 that looks random, but is the same in every frame.
pub fn scatter(number: Int) -> F64 { ((F64(number) * 12.9898).sin() * 43758.5453).floor_mod(1.0) }
