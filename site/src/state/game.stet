// The page's state: the day that's on the screen.
import widgets/toasts
import ../rules/calendar { Occasion }
import ../rules/day { Day, closing_tick, ticks_per_second }
import ../rules/evening { Evening }
import ../rules/film { Film, Frame }
import ../rules/shop { Item }
import ./saves

pub const speeds = [1, 2, 4]
const winding_down_speed = 6

pub type Phase = morning | open | evening

// There's no film in the morning.
pub var film: Film? = saves.evening?.film_for(saves.season)
pub var phase: Phase = if @film is none { :morning } else { :evening }

pub live is_finished = @phase == :morning and saves.season.next_occasion() is none

// By the evening, the day that's on the screen is already in the ledger.
live days_before = saves.season.ledger.size - if @phase == :evening { 1 } else { 0 }
pub live occasion = Occasion.all[@days_before.clamp(0, Occasion.all.size - 1)]

// How many ticks into the film the screen is.
pub var time = 0.0
pub var speed = 1
pub var is_paused = false

// The number of the visitor whose story is showing.
pub var followed: Int? = none

// The things in the shop that the pointer and the focus are on. The later of the two is tried out.
var pointed: Item? = none
var focused: Item? = none
pub live trial = @pointed else @focused

pub live tick = @time.floor().to_int_clamped()
live last_tick = @film?.last_tick() else 0
live is_at_end = @phase == :evening and @tick >= @last_tick
pub live frame = if @film is some(shown) { shown.frame_at(F64(@tick)) } else { Frame {} }

// The price on the board. Outside a replay it follows the sliders at once, even in a pause.
pub live board = if @phase == :evening { @frame.price } else { saves.plan.price_for(@frame.row) }

pub fn follow(id: Int?) { @followed = id }

// Follows the next person to the right or left, and goes round at the end of the promenade.
pub fn follow_next(is_leftward: Bool) {
  var ids = @frame.figures.sorted_by(figure => figure.to.x).map(figure => figure.id)
  if is_leftward { ids.reverse() }
  @followed = match ids.find_where(id => id == @followed) {
    some(at) => ids[(at + 1) % ids.size]
    none => ids.first()
  }
}

pub fn send_away(id: Int) {
  if @phase == :open and edit @film is some(rolling) { rolling.send_away(id) }
}

pub fn point_at(item: Item?) { @pointed = item }

// Tabbing can scroll a row under a pointer that's at rest, which the player hasn't pointed at.
pub fn pass_over(item: Item) {
  if @focused is none { @pointed = item }
}

pub fn focus_on(item: Item) {
  // A click gives a row the focus too, but that tryout ends when the pointer leaves.
  if item != @pointed { (@pointed, @focused) = (none, item) }
}

pub fn lose_focus() { @focused = none }

pub fn set_speed(chosen: Int) { @speed = chosen }

pub fn toggle_pause() {
  if @is_at_end { @time = 0.0 }
  @is_paused = not @is_paused
}

pub fn open_stall() {
  if @phase != :morning or @is_finished { return }
  saves.dismiss_warning()
  saves.forget_evening()
  @film = Film(saves.season.begin(@occasion), saves.plan)
  start(:open)
}

fn start(next: Phase) {
  @phase = next
  @pointed = none
  @focused = none
  @followed = none
  @time = 0.0
  @is_paused = false
}

pub fn pass_time(seconds: F64) {
  if @phase == :morning or @is_paused { return }

  // There's nothing to see once the last customer has gone, so the stragglers are hurried off.
  is_winding_down = @tick >= closing_tick and @frame.service is none and @frame.waiting == 0
  @time += seconds * ticks_per_second
    * F64(if is_winding_down { winding_down_speed } else { @speed })
  play_until(@tick)
  if @is_at_end { seek(@last_tick) }
}

// Stops the replay at a tick.
pub fn seek(chosen: Int) {
  if @phase != :evening { return }
  @time = F64(chosen.clamp(0, @last_tick))
  @is_paused = true
}

// Follows someone from the moment that they arrived.
pub fn replay_visit(id: Int) {
  if @film is some(shown) { seek(shown.day.visitors[id].person.arrives) }
  @followed = id
  @is_paused = false
}

pub fn skip_to_evening() { play_until(Int.max_value()) }

fn play_until(target: Int) {
  if @phase != :open { return }
  orders = saves.plan
  if edit @film is some(rolling) { rolling.roll_to(target, orders) }
  if @film is some(shot) and shot.day.is_over() {
    evening = Evening { morning: saves.season, plans: shot.plans, dismissals: shot.dismissals }
    close_stall(copy shot.day, evening)
  }
}

fn close_stall(day: Day, take evening: Evening) {
  if not saves.bank(@occasion, day, evening) { return catch_up() }
  start(:evening)
}

pub fn go_to_morning() {
  saves.forget_evening()
  show_morning()
}

fn show_morning() {
  @film = none
  start(:morning)
}

pub fn start_season() {
  saves.start_season()
  go_to_morning()
}

// The day on the screen belongs to a season that another tab has since changed.
pub fn catch_up() {
  if @phase != :morning { toasts.show("The season has moved on in another tab.") }
  show_morning()
}
