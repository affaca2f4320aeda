// The time of day, and each step from one to the next.
import widgets/toasts
import ../rules/calendar { Occasion }
import ../rules/day { Day }
import ../rules/evening { Evening }
import ../rules/film { Film }
import ./browsing
import ./following
import ./playback
import ./saves

// The film is shot in the daytime, and replayed in the evening.
pub type Phase = morning | daytime(Film) | evening(Film)

pub fn Phase.film(self) -> read Film? {
  match self {
    :morning => none
    :daytime(film) | :evening(film) => film
  }
}

// A page opens on the saved evening if there is one, and never in the middle of a day.
pub var phase: Phase = match saves.evening?.film_for(saves.season) {
  some(film) => :evening(film)
  none => :morning
}

// The film grows at every tick, so a view that doesn't show it goes by these, which seldom change.
pub live is_morning = @phase is :morning
pub live is_daytime = @phase is :daytime(_)
pub live is_evening = @phase is :evening(_)

pub live is_finished = @is_morning and saves.season.next_occasion() is none

// By the evening, the day that's on the screen is already in the ledger.
live days_before = saves.season.ledger.size - if @is_evening { 1 } else { 0 }
pub live occasion = Occasion.all[@days_before.clamp(0, Occasion.all.size - 1)]

pub fn open_stall() {
  if not @is_morning or @is_finished { return }
  saves.dismiss_warning()
  saves.forget_evening()
  enter(:daytime(Film(saves.season.begin(@occasion), saves.plan)))
}

pub fn send_away(id: Int) {
  if edit @phase is :daytime(film) { film.send_away(id) }
}

pub fn skip_to_evening() { play_until(Int.max_value()) }

pub fn play_until(tick: Int) {
  if not @is_daytime { return }
  orders = saves.plan
  if edit @phase is :daytime(film) { film.roll_to(tick, orders) }
  if @phase is :daytime(film) and film.day.is_over() {
    evening = Evening { morning: saves.season, plans: film.plans, sent_away: film.sent_away }
    close_stall(copy film.day, evening)
  }
}

fn close_stall(day: Day, take evening: Evening) {
  if not saves.bank(@occasion, day, evening) { return catch_up() }

  // Banking reads the save again, so it may have just caught up with another tab.
  if replace(edit @phase, :morning) is :daytime(film) { enter(:evening(film)) }
}

pub fn go_to_morning() {
  saves.forget_evening()
  enter(:morning)
}

pub fn start_season() {
  saves.start_season()
  go_to_morning()
}

// The day on the screen belongs to a season that another tab has since changed.
pub fn catch_up() {
  if not @is_morning { toasts.show("The season has moved on in another tab.") }
  enter(:morning)
}

fn enter(take next: Phase) {
  @phase = next
  browsing.stop()
  following.follow(none)
  playback.restart()
}
