// Puts the whole picture together.
import browser
import ../rules/calendar { Weather }
import ../rules/day { closing_tick, ticks_per_second }
import ../rules/film { Film, Frame }
import ../rules/kit { Kit }
import ../rules/plan { Price }
import ../rules/shop { Item }
import ./backdrop { Ambience }
import ./morning
import ./paddle { Motion }
import ./pen { Pen, at, height, width }
import ./people
import ./spotlight
import ./stall

// `tried_out` is something from the shop, which is shown as if it had been bought.
pub fn draw_morning(
  canvas: HTMLCanvasElement,
  take kit: Kit,
  tried_out: Item?,
  price: Price,
  ambience: Ambience,
) {
  pen = fitted_pen(canvas) else return
  match tried_out {
    some(:trick(trick)) => kit.tricks = [trick]
    some(item) => item.add_to(edit kit)
    none => {}
  }

  seconds = ambience.seconds
  motion = morning.rehearsal(kit.tricks, seconds)
  backdrop.draw(pen, ambience)
  spotlight.draw(pen, kit.paddle, [])
  stall.draw(pen, kit, price, motion, seconds)
  morning.draw_cat(pen, motion, seconds)
  paddle.draw(pen, motion, kit.paddle)

  time = seconds * ticks_per_second
  for figure in morning.walkers(time.floor().to_int_clamped(0)) {
    people.draw(pen, figure, time, none)
  }
}

// `time` is in ticks.
pub fn draw_film(
  canvas: HTMLCanvasElement,
  film: Film,
  weather: Weather,
  price: Price,
  time: F64,
  is_replay: Bool,
  followed: Int?,
) {
  pen = fitted_pen(canvas) else return
  frame = film.frame_at(time)
  kit = film.day.kit
  motion = motion_in(frame, time)
  ambience = Ambience {
    weather,
    progress: min(time / F64(closing_tick), 1.0),
    seconds: time / ticks_per_second,
  }

  backdrop.draw(pen, ambience)
  spotlight.draw(pen, kit.paddle, frame.crowd)
  stall.draw(pen, kit, price, motion, ambience.seconds)
  for figure in frame.figures {
    fate = film.day.visitors[figure.id].outcome.fate
    if figure.id == followed { people.draw_halo(pen, figure, time) }
    people.draw(pen, figure, time, if is_replay { fate } else { none })
  }

  paddle.draw(pen, motion, kit.paddle)
  for figure in frame.figures { people.draw_signs(pen, figure, time) }
  if frame.figures.first_where(figure => figure.id == followed) is some(figure) {
    people.draw_name(pen, figure, time, film.day.visitors[figure.id].person.name)
  }
}

fn motion_in(frame: Frame, time: F64) -> Motion? {
  service = try frame.service
  Motion {
    act: service.act,
    progress: (F64(service.elapsed) + time.floor_mod(1.0)) / F64(service.ticks),
  }
}

// Who's nearest to a press on the canvas, if anyone is near it.
pub fn visitor_under(event: PointerEvent, frame: Frame, time: F64) -> Int? {
  scale = scale_for(event.width, event.height)
  pressed = at(event.x / scale + left_edge(event.width, scale), event.y / scale)
  nearest = try frame.figures.min_by(figure => people.distance_to(figure, time, pressed))
  if people.distance_to(nearest, time, pressed) <= 48 { nearest.id } else { none }
}

// The picture fills the canvas from top to bottom, so a narrow canvas shows only part of it.
fn scale_for(across: F64, down: F64) -> F64 { max(down / height, across / width) }

// Most of what's cut off is on the left, since the line runs to the right.
fn left_edge(across: F64, scale: F64) -> F64 { 0.85 * (width - across / scale) }

fn fitted_pen(canvas: HTMLCanvasElement) -> Pen? {
  sharpness = min(window.device_pixel_ratio, 2.0)
  across = (F64(canvas.client_width) * sharpness).to_int_clamped(1, 4096)
  down = (F64(canvas.client_height) * sharpness).to_int_clamped(1, 4096)
  if canvas.width != across { canvas.width = across }
  if canvas.height != down { canvas.height = down }

  pen = try canvas.get_context("2d")
  scale = scale_for(F64(across), F64(down))
  pen.set_transform(scale, 0, 0, scale, -scale * left_edge(F64(across), scale), 0)
  pen.line_cap = :round
  pen.text_align = :center
  pen.text_baseline = :middle
  pen
}
