// What buyers agree to and pay. The days with named people are from the first season.
import ../wording { clock }
import ./day { Day }
import ./film { Film }
import ./helpers { Totals, morning_of, opening_day, played, regular, tapered_plan, totals_of }
import ./kit { Kit }
import ./outcome { Happening }
import ./plan { Plan, Price }
import ./tally { Tally, sales_to }

// Each steps up from a line that still has them in it, of one, three, two and one.
test "someone who's stepping up to pay still counts toward the price" {
  orders = Plan { prices: [5, 6, 7, 8, 9] }
  day = played(Day(Kit {}, List.filled_by(4, i => regular(4 * i))), orders)
  expect day.visitors.map(visitor => visitor.paid) == [6, 7, 6, 6]
}

// Each pays just after joining, in a line of one, one, two and three.
test "what the cashier has collected is final, whichever way the board goes" {
  var day = Day(Kit { helpers: [:cashier] }, List.filled_by(4, i => regular(4 * i)))
  for _ in 0..30 { day.advance(Plan { prices: [5, 6, 7, 8, 9] }) }
  day = played(day, Plan { prices: List.filled(5, Price(each(5, 30))) })
  expect day.visitors.map(visitor => visitor.paid) == [6, 6, 6, 7]
  expect day.visitors.all(visitor => visitor.cones == 1)
}

// Each is a number of cones, and their price.
fn sold(day: Day) -> List<(Int, Int)> {
  sales_to(day.visitors).map(sales => (Int(sales.cones), Int(sales.price)))
}

fn dealings(day: Day, name: Str) -> List<(Text, Happening)> {
  guest = day.visitors.first_where(guest => guest.person.name == name) else panic("they came")
  told = guest.story.filter(event => event.what is :was_tempted(_) | :paid(_))
  told.map(event => (clock(event.tick), event.what))
}

test "under prices that rise with the line, buyers pay what they agreed to" {
  day = played(opening_day(), tapered_plan([8, 9, 10, 12, 14]))
  expect totals_of(day) == Totals { buyers: 24, watchers: 32, passed: 164, takings: 298, tips: 86 }
  expect sold(day) == [(8, 8), (12, 9), (4, 10)]
  expect dealings(day, "Lena A.") == [("11:38", :was_tempted(8)), ("12:47", :paid(8))]
  expect dealings(day, "Dalia A.") == [("10:07", :paid(9))]
}

test "under prices that fall with the line, buyers pay what the board says" {
  day = played(opening_day(), tapered_plan([10, 9, 7, 5, 5]))
  expect totals_of(day) == Totals { buyers: 26, watchers: 29, passed: 165, takings: 239, tips: 77 }
  expect sold(day) == [(17, 5), (2, 7), (7, 9)]
  expect dealings(day, "Greta T.") == [("11:39", :was_tempted(9)), ("12:06", :paid(5))]
}

test "at the highest price, or with no teasing, only the regulars buy" {
  teased = played(opening_day(), tapered_plan([30; 5]))
  expect totals_of(teased)
    == Totals { buyers: 7, watchers: 35, passed: 178, takings: 102, tips: 32 }
  expect teased.count_of(:too_dear) == 14
  expect Tally.of(teased.visitors).walked_away == 0 and sold(teased) == [(7, 10)]

  (price, takings) = each((30, 70), (5, 35))
  quiet = played(opening_day(), Plan { counts: [0; 5], prices: [price; 5] })
  expect totals_of(quiet) == Totals { buyers: 7, watchers: 0, passed: 213, takings, tips: 0 }
  expect quiet.count_of(:too_dear) == 0
}

test "a heat wave bears high prices, and the cashier keeps to what was agreed" {
  set_time_limit(120s)
  day = played(morning_of(:heat).begin(:heat), tapered_plan([20, 24, 28, 30, 30]))
  expect totals_of(day)
    == Totals { buyers: 43, watchers: 183, passed: 124, takings: 1785, tips: 965 }
  expect day.count_of(:too_dear) == 77
  expect sold(day) == [(12, 10), (11, 20), (20, 24)]
  expect dealings(day, "Sara L.") == [("18:44", :was_tempted(24)), ("19:40", :paid(24))]
}

test "when the board goes from ₺10 to ₺30 to ₺5, people pay ₺10 and then ₺5" {
  var film = Film(opening_day(), tapered_plan())
  for (until, price) in [(239, 10), (599, 30), (5000, 5)] {
    film.roll_to(until, tapered_plan([price; 5]))
  }

  payments =
    film.day.visitors.flat_map(guest => guest.story).filter(event => event.what is :paid(_))
  expect payments.all(event => event.what == :paid(if event.tick < 600 { 10 } else { 5 }))
  expect Set.of(payments.map(event => film.frames[event.tick].price)).size == 3
}

expect sales_to([]).is_empty()
