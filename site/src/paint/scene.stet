// Puts the whole picture together.
import browser
import ../rules/calendar { Weather }
import ../rules/day { closing_tick }
import ../rules/film { Film, Frame }
import ../rules/kit { Kit }
import ./backdrop { Ambience }
import ./paddle { Motion }
import ./pen { Pen, height, width }
import ./people
import ./spotlight
import ./stall

// Before opening, the vendor runs through his tricks.
pub fn draw_morning(canvas: HTMLCanvasElement, kit: Kit, weather: Weather, seconds: F64) {
  pen = fitted_pen(canvas) else return
  trick = kit.trick_after((seconds / 2.0).floor().to_int_clamped(0, 1_000_000))
  motion = Motion { act: :teasing(trick), progress: (seconds / 2.0).floor_mod(1.0) }
  backdrop.draw(pen, Ambience { weather, progress: 0.0, seconds })
  spotlight.draw(pen, kit.paddle, [])
  stall.draw(pen, kit, motion, seconds)
  paddle.draw(pen, motion, kit.paddle)
}

// `time` is in ticks.
pub fn draw_film(canvas: HTMLCanvasElement, film: Film, weather: Weather, time: F64) {
  pen = fitted_pen(canvas) else return
  frame = film.frame_at(time)
  kit = film.day.kit
  motion = motion_in(frame, time)
  ambience = Ambience {
    weather,
    progress: min(time / F64(closing_tick), 1.0),
    seconds: time / 10.0,
  }

  backdrop.draw(pen, ambience)
  spotlight.draw(pen, kit.paddle, frame.crowd)
  stall.draw(pen, kit, motion, ambience.seconds)
  for figure in frame.figures { people.draw(pen, figure, time, none) }
  paddle.draw(pen, motion, kit.paddle)
  for figure in frame.figures { people.draw_signs(pen, figure, time) }
}

fn motion_in(frame: Frame, time: F64) -> Motion? {
  service = try frame.service
  Motion {
    act: service.act,
    progress: (F64(service.elapsed) + time.floor_mod(1.0)) / F64(service.ticks),
  }
}

// The picture fills the canvas from top to bottom, so a narrow canvas shows only its middle.
fn fitted_pen(canvas: HTMLCanvasElement) -> Pen? {
  sharpness = min(window.device_pixel_ratio, 2.0)
  across = (F64(canvas.client_width) * sharpness).to_int_clamped(1, 4096)
  down = (F64(canvas.client_height) * sharpness).to_int_clamped(1, 4096)
  if canvas.width != across { canvas.width = across }
  if canvas.height != down { canvas.height = down }

  pen = try canvas.get_context("2d")
  scale = max(F64(down) / height, F64(across) / width)
  pen.set_transform(scale, 0, 0, scale, (F64(across) - width * scale) / 2.0, 0)
  pen.line_cap = :round
  pen.text_align = :center
  pen.text_baseline = :middle
  pen
}
