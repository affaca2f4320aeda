// The page's state: the season, the plan, and the day that's on the screen.
import storage
import ./rules/calendar { Occasion }
import ./rules/film { Film, Frame }
import ./rules/plan { LineLength, Plan, TrickCount }
import ./rules/season { Season }

pub const ticks_per_second = 10.0
pub const speeds = [1, 2, 4]

pub type Phase = morning | open | evening

pub var season = Season(3)

live saved_plan = storage.slot("plan", Plan {})
pub live plan = @saved_plan.value

pub var phase = Phase.morning
pub live occasion = Occasion.opening

// There's no film in the morning. `time` is how many ticks into it the screen is.
pub var film: Film? = none
pub var time = 0.0
pub var speed = 1
pub var is_paused = false

pub live tick = @time.floor().to_int_clamped()
pub live frame = if @film is some(shown) { shown.frame_at(F64(@tick)) } else { Frame {} }

pub fn set_tricks(length: LineLength, count: TrickCount) {
  @saved_plan.change(it => it.set(length, count))
}

pub fn set_speed(chosen: Int) { @speed = chosen }

pub fn toggle_pause() { @is_paused = not @is_paused }

pub fn open_stall() {
  if @phase != :morning { return }
  @film = Film(@season.begin(@occasion), @plan)
  start(:open)
}

fn start(next: Phase) {
  @phase = next
  @time = 0.0
  @is_paused = false
}

pub fn pass_time(seconds: F64) {
  if @phase != :open or @is_paused { return }
  @time += seconds * ticks_per_second * F64(@speed)
  play_until(@tick)
}

pub fn skip_to_evening() { play_until(Int.max_value()) }

fn play_until(last_tick: Int) {
  if @phase != :open { return }
  orders = @plan
  if edit @film is some(rolling) { rolling.roll_to(last_tick, orders) }
  if @film is some(shot) and shot.day.is_over() { start(:evening) }
}
