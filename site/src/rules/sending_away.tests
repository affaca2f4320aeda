// What becomes of someone who's sent away, and of the line that they leave.
import ../wording { clock }
import ./day { Day }
import ./helpers {
  Totals, flat_plan, opening_day, played, regular, stroller, tapered_plan, totals_of,
}
import ./kit { Kit }
import ./person { Person }
import ./plan { Plan }
import ./season { Season }
import ./walking

// One customer is at the counter, and the others are in line in the order of their numbers.
fn line_of_six(outfit: Kit) -> Day {
  var day = Day(outfit, List.filled_by(7, i => regular(2 * i)) + [stroller(10, -1, 800)])
  for _ in 0..28 { day.advance(flat_plan(6)) }
  expect day.line() == [1, 2, 3, 4, 5, 6]
  day
}

test "those behind someone who's sent away move up, in the same order" {
  var day = line_of_six(Kit {})
  day.advance(flat_plan(6), to_send_away: [4, 1, 4])
  expect day.line() == [2, 3, 5, 6]
  for _ in 0..20 { day.advance(flat_plan(6)) }
  for place, id in day.line() { expect day.visitors[id].at == walking.place_in_line(place) }
  expect played(day, flat_plan(0)).visitors.map(visitor => visitor.cones)
    == [1, 0, 1, 1, 0, 1, 1, 0]
}

test "someone who's sent away doesn't see the trick that comes off in that tick" {
  var day = line_of_six(Kit {})
  day.advance(flat_plan(6))
  expect day.advance(flat_plan(6), to_send_away: [1]) == :snatch
  expect day.visitors[1].delight == 0 and day.visitors[2].delight == 48
}

test "nobody can be sent away who has paid the cashier, or isn't in line" {
  var day = line_of_six(Kit { helpers: [:cashier] }), left_alone = copy day
  day.advance(Plan {}, to_send_away: [-1, 0, 1, 2, 3, 4, 7, 8])
  left_alone.advance(Plan {})
  expect day == left_alone
  day.advance(Plan {}, to_send_away: [4, 5])
  expect day.line() == [1, 2, 3, 4, 6]
}

test "someone who's sent away just before they'd pay doesn't, but the row still counts them" {
  people = List.filled_by(3, i => Person { ..regular(0), entrance: walking.place_in_line(i) })
  var day = Day(each(Kit {}, Kit { helpers: [:cashier] }), people)
  for _ in 0..2 { day.advance(Plan {}) }
  day.advance(Plan { prices: [5, 6, 7, 8, 9] }, to_send_away: [0, 2])
  expect day.visitors.map(visitor => visitor.paid) == [0, 7, 0]
}

test "a tick isn't idle if it began with someone in line, though they're sent away" {
  var day = Day(Kit {}, [regular(0)])
  for _ in 0..4 { day.advance(Plan {}, to_send_away: [0]) }
  expect day.visitors[0].story.last()?.tick == 2 and day.idle_ticks == 3
}

// The rest of these are on the first season's first day.
const orders = tapered_plan()

// The day as it stands just before this tick.
fn day_before(tick: Int) -> Day {
  var day = opening_day()
  while day.tick < tick { day.advance(orders) }
  day
}

fn names_in_line(day: Day) -> List<Text> { day.line().map(id => day.visitors[id].person.name) }

// Sends away those at these places in line, and plays the rest of the day.
fn without(take day: Day, places: [Int]) -> Day {
  line = day.line()
  day.advance(orders, to_send_away: places.map(place => line[place]))
  played(day, orders)
}

// Who paid from this tick on, and when.
fn payments_from(tick: Int, day: Day) -> List<Text> {
  payments = day.visitors.filter_map(guest => {
    event = try guest.story.first_where(event => event.what is :paid(_) and event.tick >= tick)
    some("{clock(event.tick)} {guest.person.name}")
  })

  payments.sorted()
}

// These are the ticks that follow a pause from 12:18 to 12:28.
test "with the second of three sent away, the first and the third are served in turn" {
  set_time_limit(120s)
  paused = day_before(each(277..=298))
  expect names_in_line(paused) == ["Greta T.", "Oscar O.", "Tara T."]
  day = without(paused, [1])
  expect payments_from(paused.tick, day)[..2] == ["12:42 Greta T.", "13:10 Tara T."]
  expect totals_of(day) == Totals { buyers: 22, watchers: 34, passed: 164, takings: 309, tips: 89 }
  expect day.count_of(:sent_away) == 1
}

test "a whole line can be sent away at once" {
  set_time_limit(120s)
  paused = day_before(each(277..=298))
  day = without(paused, [0, 1, 2])
  expect payments_from(paused.tick, day)[0] == "12:57 Lena B."
  expect totals_of(day) is Totals { buyers: 22, watchers: 33, passed: 165, takings: 312, .. }
  expect day.count_of(:sent_away) == 3
}

test "if the one who's about to step up is sent away, the next does so in that very tick" {
  paused = day_before(308)
  expect payments_from(308, played(paused, orders))[0] == "12:34 Greta T."
  day = without(paused, [0])
  expect payments_from(308, day)[0] == "12:34 Oscar O."
  expect payments_from(309, day)[0] != "12:34 Oscar O."
  expect totals_of(day) == Totals { buyers: 22, watchers: 33, passed: 165, takings: 314, tips: 94 }
}

test "sending away someone who'd have been too late changes only their reason" {
  paused = day_before(each(1151, 1152))
  expect paused.line().size == 5 and names_in_line(paused)[2] == "Yara S."
  (left_alone, day) = (played(paused, orders), without(paused, [2]))
  expect totals_of(left_alone) is Totals { buyers: 23, watchers: 32, passed: 165, takings: 314, .. }
  expect totals_of(day) == totals_of(left_alone) and left_alone.count_of(:shut_out) == 4
  expect day.count_of(:shut_out) == 3 and day.count_of(:sent_away) == 1
}

test "a day on which everyone is sent away has no tricks, and is banked like any other" {
  var day = opening_day(), season = Season(3)
  while not day.is_over() { day.advance(orders, to_send_away: day.line()) }
  expect day.tricks_performed == 0
  expect totals_of(day) == Totals { buyers: 0, watchers: 7, passed: 213, takings: 0, tips: 0 }
  expect day.count_of(:sent_away) == 7
  expect season.bank(:opening, day) and season.next_occasion() == :market
  expect season.ledger[0].walked_away == 7 and season.takings() == 0
}

test "a local who was sent away comes back as they would have, with what they saw" {
  var day = opening_day(), season = Season(3)
  while not day.is_over() {
    day.advance(
      orders,
      to_send_away: day.line().filter(id => not day.visitors[id].person.is_regular),
    )
  }

  locals =
    day.visitors.filter(guest => guest.outcome == :sent_away and guest.person.local is not none)
  expect season.bank(:opening, day) and not locals.is_empty()
  (later, otherwise) = (season.begin(:neighbors).people(), Season(3).begin(:neighbors).people())
  for guest in locals {
    person =
      otherwise.first_where(other => other.local == guest.person.local) else panic("they came")
    expect later.has(Person { ..person, memory: guest.memory })
  }
}
