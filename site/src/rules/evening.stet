// What's saved of an evening, which is just enough to film its day again.
import json { Json }
import ./film { SentAwayByFrame, Film }
import ./plan { Plan }
import ./season { Season }
import ./tally { Tally }

// `morning` is the season as it stood when the stall opened, and there's a plan for each tick.
pub data Evening { morning: Season, plans: List<Plan>, sent_away: SentAwayByFrame = Map() }
  where plans.size > 0

// Saves still use the name that this field had first.
pub Evening is Json { sent_away as "dismissals" }

// This is none unless the day leads to just this season, so it's none once that has moved on.
pub fn Evening.film_for(self, season: Season) -> Film? {
  // The day that comes back is the last one in this season's books.
  claim if result is some(film) {
    film.day.is_over()
      and film.plans == @plans
      and film.sent_away == @sent_away
      and film.day.kit == season.kit
      and season.seed == @morning.seed
      and season.ledger == @morning.ledger + [Tally.of(film.day.visitors)]
  }

  occasion = try @morning.next_occasion()
  film = Film.reshoot(@morning.begin(occasion), @plans, @sent_away)
  var banked = copy @morning
  if banked.bank(occasion, film.day) and banked == season { film } else { none }
}
