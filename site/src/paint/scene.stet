// Puts the whole picture together.
import browser
import ../rules/kit { Kit }
import ./paddle { Motion }
import ./stall
import ./backdrop { Ambience }
import ./pen { Pen, height, width }

pub data Scene { ambience: Ambience, kit: Kit, motion: Motion? }

pub fn draw(canvas: HTMLCanvasElement, scene: Scene) {
  pen = fitted_pen(canvas) else return
  backdrop.draw(pen, scene.ambience)
  stall.draw(pen, scene.kit, scene.motion, scene.ambience.seconds)
  paddle.draw(pen, scene.motion, scene.kit.paddle)
}

// The picture fills the canvas from top to bottom, so a narrow canvas shows only its middle.
fn fitted_pen(canvas: HTMLCanvasElement) -> Pen? {
  sharpness = min(window.device_pixel_ratio, 2.0)
  across = (F64(canvas.client_width) * sharpness).to_int_clamped(1, 4096)
  down = (F64(canvas.client_height) * sharpness).to_int_clamped(1, 4096)
  if canvas.width != across { canvas.width = across }
  if canvas.height != down { canvas.height = down }

  pen = try canvas.get_context("2d")
  scale = max(F64(down) / height, F64(across) / width)
  pen.set_transform(scale, 0, 0, scale, (F64(across) - width * scale) / 2.0, 0)
  pen.line_cap = :round
  pen.text_align = :center
  pen.text_baseline = :middle
  pen
}
