// The page's state: the day that's on the screen.
import widgets/toasts
import ../rules/calendar { Occasion }
import ../rules/day { Day }
import ../rules/evening { Evening }
import ../rules/film { Film }
import ./browsing
import ./following
import ./playback
import ./saves

pub type Phase = morning | open | evening

// There's no film in the morning.
pub var film: Film? = saves.evening?.film_for(saves.season)
pub var phase: Phase = if @film is none { :morning } else { :evening }

pub live is_finished = @phase == :morning and saves.season.next_occasion() is none

// By the evening, the day that's on the screen is already in the ledger.
live days_before = saves.season.ledger.size - if @phase == :evening { 1 } else { 0 }
pub live occasion = Occasion.all[@days_before.clamp(0, Occasion.all.size - 1)]

pub fn send_away(id: Int) {
  if @phase == :open and edit @film is some(rolling) { rolling.send_away(id) }
}

pub fn open_stall() {
  if @phase != :morning or @is_finished { return }
  saves.dismiss_warning()
  saves.forget_evening()
  @film = Film(saves.season.begin(@occasion), saves.plan)
  start(:open)
}

fn start(next: Phase) {
  @phase = next
  browsing.stop()
  following.follow(none)
  playback.restart()
}

pub fn skip_to_evening() { play_until(Int.max_value()) }

pub fn play_until(target: Int) {
  if @phase != :open { return }
  orders = saves.plan
  if edit @film is some(rolling) { rolling.roll_to(target, orders) }
  if @film is some(shot) and shot.day.is_over() {
    evening = Evening { morning: saves.season, plans: shot.plans, dismissals: shot.dismissals }
    close_stall(copy shot.day, evening)
  }
}

fn close_stall(day: Day, take evening: Evening) {
  if not saves.bank(@occasion, day, evening) { return catch_up() }
  start(:evening)
}

pub fn go_to_morning() {
  saves.forget_evening()
  show_morning()
}

fn show_morning() {
  @film = none
  start(:morning)
}

pub fn start_season() {
  saves.start_season()
  go_to_morning()
}

// The day on the screen belongs to a season that another tab has since changed.
pub fn catch_up() {
  if @phase != :morning { toasts.show("The season has moved on in another tab.") }
  show_morning()
}
