// A small cast, for days whose course can be worked out by hand.
import ./calendar { Occasion }
import ./day { Day }
import ./person { Person }
import ./plan { Plan, Price, TrickCount }
import ./season { Season }
import ./shop { Item }
import ./sight { Spot }
import ./tally { Tally, tips_from }

// They appear at the head of the line, and join it a tick later.
pub fn regular(arrives: Int, hunger: Int = 5) -> Person {
  Person { name: "Regular", arrives, entrance: Spot { x: 230, y: 0 }, hunger, is_regular: true }
}

// They appear at a spot and walk right. They aren't hungry, so they never buy.
pub fn stroller(arrives: Int, x: Int, y: Int) -> Person {
  Person { name: "Stroller", arrives, entrance: Spot { x, y }, hunger: 0 }
}

pub fn flat_plan(count: TrickCount) -> Plan { Plan { counts: List.filled(5, count) } }

// A long act for a lone customer, and less of one as the line grows. Most worked days use it.
pub const tapered_tricks: List<TrickCount> = [5, 2, 1, 1, 1]

pub fn tapered_plan(prices: List<Price> = [10; 5]) -> Plan {
  Plan { counts: tapered_tricks, prices }
}

pub fn played(take day: Day, plan: Plan) -> Day {
  while not day.is_over() { day.advance(plan) }
  day
}

// The takings include the tips.
pub data Totals { buyers: Int, watchers: Int, passed: Int, takings: Int, tips: Int }

pub fn totals_of(day: Day) -> Totals {
  books = Tally.of(day.visitors)
  Totals {
    buyers: books.buyers,
    watchers: books.watchers,
    passed: books.passed,
    takings: books.takings,
    tips: tips_from(day.visitors),
  }
}

pub const shopping_list: List<Item> = [
  :trick(:flip), :paddle(:long), :trick(:bell), :helper(:tea_seller), :helper(:scooper),
  :trick(:windmill), :paddle(:grand), :helper(:cashier), :trick(:stretch), :trick(:toss),
  :paddle(:mast), :helper(:usher),
]

// Plays a season until it has had this many days, buying what it can each morning. Returns the days
// that it played.
pub fn play_on(
  edit season: Season,
  days: Int,
  orders: Plan,
  wishes: [Item],
) -> ignorable List<Day> {
  var banked = List<Day>()
  while season.ledger.size < days and season.next_occasion() is some(occasion) {
    for item in wishes { season.buy(item) }
    today = played(season.begin(occasion), orders)
    expect season.bank(occasion, today)
    banked.push(today)
  }

  banked
}

// The first season, which is the same for every player, after this many days.
pub fn season_after(days: Int, orders: Plan, wishes: [Item]) -> Season {
  var season = Season(3)
  play_on(edit season, days, orders, wishes)
  season
}

pub fn opening_day() -> Day { Season(3).begin(:opening) }

// A morning of the first season, after its shopping. Every price so far has been ₺10.
pub fn morning_of(occasion: Occasion) -> Season {
  var season = season_after(Int(occasion), tapered_plan(), shopping_list)
  for item in shopping_list { season.buy(item) }
  season
}

// The first season, with prices that go up for the last four days.
pub fn sultans_season() -> Season {
  early = Plan { counts: [6, 1, 1, 1, 1], prices: [10, 12, 14, 16, 18] }
  late = Plan { ..early, prices: [14, 20, 26, 28, 30] }
  var season = season_after(6, early, shopping_list)
  play_on(edit season, 10, late, shopping_list)
  season
}
