// The page's state: the season, the plan, and the day that's on the screen.
import ./rules/film { Film }
import ./rules/plan { Plan }
import ./rules/season { Season }

const ticks_per_second = 10.0

pub var season = Season(Random.below(1_000_000))
pub var plan = Plan {}

// There's no film in the morning. `time` is how many ticks into it the screen is.
pub var film: Film? = none
pub var time = 0.0

pub fn open_stall() { @film = Film(@season.begin(:opening), @plan) }

pub fn pass_time(seconds: F64) {
  if edit @film is some(rolling) {
    @time += seconds * ticks_per_second
    rolling.roll_to(@time.floor().to_int_clamped(), @plan)
  }
}
