// The page's state: the season, the plan, and the day that's on the screen.
import storage
import widgets/toasts
import ./rules/calendar { Occasion }
import ./rules/day { Day, closing_tick, ticks_per_second }
import ./rules/evening { Evening }
import ./rules/film { Film, Frame }
import ./rules/plan { LineLength, Plan, Price, TrickCount }
import ./rules/season { Season }
import ./rules/shop { Item }

pub const speeds = [1, 2, 4]
const winding_down_speed = 6

pub type Phase = morning | open | evening

// Everyone's first season has the same crowds, so friends can compare their takings.
const first_seed = 3

live saved_season = storage.slot("season", Season(first_seed), on.outside_change: catch_up())
pub live season = @saved_season.value

// A save that can't be read is its own reminder to warn the player. Once a new season has been
// written over it, `saved_warning` takes its place.
live is_save_lost = @saved_season.is_unreadable and @saved_season.found is none
live saved_warning = storage.slot("warning", false)
pub live warns_of_loss = @is_save_lost or @saved_warning.value

// This is saved apart from the season, so that it outlasts a damaged one.
live saved_best = storage.slot<Int?>("best", none)
pub live best = @season.best_after(@saved_best.value)

live saved_plan = storage.slot("plan", Plan {})
pub live plan = @saved_plan.value

// This is kept from the end of a day until the player moves on, in any tab.
live saved_evening = storage.slot<Evening?>("evening", none)

// There's no film in the morning.
pub var film: Film? = @saved_evening.value?.film_for(@season)
pub var phase: Phase = if @film is none { :morning } else { :evening }

pub live is_finished = @phase == :morning and @season.next_occasion() is none

// By the evening, the day that's on the screen is already in the ledger.
live days_before = @season.ledger.size - if @phase == :evening { 1 } else { 0 }
pub live occasion = Occasion.all[@days_before.clamp(0, Occasion.all.size - 1)]

// How many ticks into the film the screen is.
pub var time = 0.0
pub var speed = 1
pub var is_paused = false

// The number of the visitor whose story is showing.
pub var followed: Int? = none

// The things in the shop that the pointer and the focus are on. The later of the two is tried out.
var pointed: Item? = none
var focused: Item? = none
pub live trial = @pointed else @focused

pub live tick = @time.floor().to_int_clamped()
live last_tick = @film?.last_tick() else 0
live is_at_end = @phase == :evening and @tick >= @last_tick
pub live frame = if @film is some(shown) { shown.frame_at(F64(@tick)) } else { Frame {} }

// The price on the board. Outside a replay it follows the sliders at once, even in a pause.
pub live board = if @phase == :evening { @frame.price } else { @plan.price_for(@frame.row) }

pub fn set_tricks(length: LineLength, count: TrickCount) {
  @saved_plan.change(it => it.set(length, count))
}

pub fn set_price(length: LineLength, price: Price) {
  @saved_plan.change(it => it.set_price(length, price))
}

pub fn follow(id: Int?) { @followed = id }

// Follows the next person to the right or left, and goes round at the end of the promenade.
pub fn follow_next(is_leftward: Bool) {
  var ids = @frame.figures.sorted_by(figure => figure.to.x).map(figure => figure.id)
  if is_leftward { ids.reverse() }
  @followed = match ids.find_where(id => id == @followed) {
    some(at) => ids[(at + 1) % ids.size]
    none => ids.first()
  }
}

pub fn send_away(id: Int) {
  if @phase == :open and edit @film is some(rolling) { rolling.send_away(id) }
}

pub fn point_at(item: Item?) { @pointed = item }

// Tabbing can scroll a row under a pointer that's at rest, which the player hasn't pointed at.
pub fn pass_over(item: Item) {
  if @focused is none { @pointed = item }
}

pub fn focus_on(item: Item) {
  // A click gives a row the focus too, but that tryout ends when the pointer leaves.
  if item != @pointed { (@pointed, @focused) = (none, item) }
}

pub fn lose_focus() { @focused = none }

pub fn buy(item: Item) {
  forget_evening()
  @saved_season.change(it => it.buy(item))
}

pub fn set_speed(chosen: Int) { @speed = chosen }

pub fn toggle_pause() {
  if @is_at_end { @time = 0.0 }
  @is_paused = not @is_paused
}

pub fn dismiss_warning() {
  if @is_save_lost { set_damaged_save_aside() }
  @saved_warning.set(false)
}

// The slot does this itself, but not until the new season has something to save.
fn set_damaged_save_aside() {
  // If this tab has slept, another may have saved a season since.
  @saved_season.read_again()
  if not @is_save_lost { return }
  _ = Storage.set(:local, "season.unread", Storage.get(:local, "season"))
  _ = Storage.set(:local, "season", none)
  @saved_season.read_again()
}

pub fn open_stall() {
  if @phase != :morning or @is_finished { return }
  dismiss_warning()
  forget_evening()
  @film = Film(@season.begin(@occasion), @plan)
  start(:open)
}

fn start(next: Phase) {
  @phase = next
  @pointed = none
  @focused = none
  @followed = none
  @time = 0.0
  @is_paused = false
}

pub fn pass_time(seconds: F64) {
  if @phase == :morning or @is_paused { return }

  // There's nothing to see once the last customer has gone, so the stragglers are hurried off.
  is_winding_down = @tick >= closing_tick and @frame.service is none and @frame.waiting == 0
  @time += seconds * ticks_per_second
    * F64(if is_winding_down { winding_down_speed } else { @speed })
  play_until(@tick)
  if @is_at_end { seek(@last_tick) }
}

// Stops the replay at a tick.
pub fn seek(chosen: Int) {
  if @phase != :evening { return }
  @time = F64(chosen.clamp(0, @last_tick))
  @is_paused = true
}

// Follows someone from the moment that they arrived.
pub fn replay_visit(id: Int) {
  if @film is some(shown) { seek(shown.day.visitors[id].person.arrives) }
  @followed = id
  @is_paused = false
}

pub fn skip_to_evening() { play_until(Int.max_value()) }

fn play_until(target: Int) {
  if @phase != :open { return }
  orders = @plan
  if edit @film is some(rolling) { rolling.roll_to(target, orders) }
  if @film is some(shot) and shot.day.is_over() {
    evening = Evening { morning: @season, plans: shot.plans, dismissals: shot.dismissals }
    close_stall(copy shot.day, evening)
  }
}

fn close_stall(day: Day, take evening: Evening) {
  today = @occasion
  if not @saved_season.change(it => it.bank(today, day)) { return catch_up() }
  keep_best(@season)
  @saved_evening.set(evening)
  start(:evening)
}

fn keep_best(played: Season) { @saved_best.change(it => it = played.best_after(it)) }

fn forget_evening() { @saved_evening.set(none) }

pub fn go_to_morning() {
  forget_evening()
  show_morning()
}

fn show_morning() {
  @film = none
  start(:morning)
}

pub fn start_season() {
  if @is_save_lost { @saved_warning.set(true) }
  keep_best(@season)
  @saved_season.set(Season(Random.below(1_000_000)))
  @saved_plan.change(it => it.reset_prices())
  go_to_morning()
}

// The day on the screen belongs to a season that another tab has since changed.
fn catch_up() {
  if @phase != :morning { toasts.show("The season has moved on in another tab.") }
  show_morning()
}
