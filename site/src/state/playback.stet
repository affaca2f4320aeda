// The clock, which says what moment of the film is on the screen, in the day or in its replay.
import ../rules/day { closing_tick, ticks_per_second }
import ../rules/film { Frame }
import ./game
import ./saves

pub const speeds = [1, 2, 4]
const winding_down_speed = 6

// How many ticks into the film the screen is.
pub var time = 0.0
pub var speed = 1
pub var is_paused = false

pub live tick = @time.floor().to_int_clamped()
live last_tick = game.phase.film()?.last_tick() else 0
live is_at_end = game.is_evening and @tick >= @last_tick

pub live frame = if game.phase.film() is some(shown) {
  shown.frame_at(F64(@tick))
} else {
  Frame {}
}

// The price on the board. Outside a replay it follows the sliders at once, even in a pause.
pub live board = if game.is_evening { @frame.price } else { saves.plan.price_for(@frame.row) }

pub fn pass_time(seconds: F64) {
  if game.is_morning or @is_paused { return }

  // There's nothing to see once the last customer has gone, so the stragglers are hurried off.
  is_winding_down = @tick >= closing_tick and @frame.service is none and @frame.waiting == 0
  @time += seconds * ticks_per_second
    * F64(if is_winding_down { winding_down_speed } else { @speed })
  game.play_until(@tick)
  if @is_at_end { seek(@last_tick) }
}

pub fn set_speed(chosen: Int) { @speed = chosen }

pub fn toggle_pause() {
  if @is_at_end { @time = 0.0 }
  @is_paused = not @is_paused
}

pub fn play() { @is_paused = false }

// Stops the replay at a tick.
pub fn seek(chosen: Int) {
  if not game.is_evening { return }
  @time = F64(chosen.clamp(0, @last_tick))
  @is_paused = true
}

// Plays from the beginning, at whatever speed the player last chose.
pub fn restart() {
  @time = 0.0
  play()
}
