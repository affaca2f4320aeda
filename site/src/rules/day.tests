import ./helpers { flat_plan, played, regular, stroller }
import ./outcome { Outcome }
import ./tally { Tally, tips_from }
import ./walking

fn outcomes(kit: Kit, people: [Person], tricks: Int) -> List<Outcome> {
  played(Day(kit, people), flat_plan(tricks)).visitors.map(visitor => visitor.outcome)
}

// The regular steps up at tick 2. The snatch comes off at tick 29, and the empty cone at tick 44.
test "a spectator hides the trick from someone behind, but not from someone beside" {
  people = [regular(0), stroller(28, -1, 280), stroller(43, -1, 500), stroller(43, -200, 500)]
  expect outcomes(Kit {}, people, 2) == [:delighted, :drifted_off, :hidden, :drifted_off]
  expect outcomes(Kit { helpers: [:usher] }, people, 2)[2] == :drifted_off
  expect outcomes(Kit { paddle: :grand }, people, 2)[2] == :drifted_off
  expect outcomes(Kit {}, people, 0) == [:delighted, :missed, :missed, :missed]
}

// The line runs straight out from the stage, so if it blocked, only its head would see anything.
test "neither the line nor someone walking by hides a trick" {
  walker = Person { ..stroller(28, -1, 280), fussiness: 99 }
  people = [regular(0), regular(4), regular(8), regular(12), walker, stroller(28, -1, 400)]
  var day = Day(Kit {}, people)
  for _ in 0..=29 { day.advance(flat_plan(1)) }
  expect day.line() == [1, 2, 3] and day.visitors[4].doing == :strolling
  expect day.visitors.map(visitor => visitor.delight) == [48, 48, 48, 48, 48, 48]
}

// The first trick begins at tick 22, and comes off halfway through.
test "everyone with a clear view sees each trick once, whatever they're doing" {
  trick = Trick.all[each(0..7)]
  on_the_way = Person { ..regular(25), entrance: sight.Spot { x: 400, y: 300 } }
  walker = Person { ..stroller(25, -300, 300), fussiness: 200 }
  (far_off, yet_to_come) = (stroller(25, -1, 800), stroller(100, -1, 300))
  people = [regular(0), regular(4), on_the_way, walker, stroller(25, -1, 280), far_off, yet_to_come]
  var day = Day(Kit { tricks: [trick] }, people)
  for _ in 0..22 + trick.ticks { day.advance(flat_plan(1)) }
  wow = Int(trick.wow)
  expect day.visitors.map(visitor => visitor.delight) == [wow, wow, wow, wow, wow, 0, 0]
}

test "a child hides nothing from a grown-up, and can't see past one" {
  (front, back) = (stroller(28, -1, 280), stroller(43, -1, 500))
  child_in_front = [regular(0), Person { ..front, is_child: true }, back]
  child_behind = [regular(0), front, Person { ..back, is_child: true }]
  expect outcomes(Kit {}, child_in_front, 2)[2] == :drifted_off
  expect outcomes(Kit { paddle: :mast }, child_behind, 2)[2] == :hidden
}

// With six tricks a turn takes 116 ticks, and these customers will wait for 160, with teasing
// counted twice.
test "long teasing loses the back of the line, unless a helper keeps them there" {
  people = [regular(0, hunger: 10), regular(4, hunger: 10), regular(50, hunger: 10)]
  expect outcomes(Kit {}, people, 1) == [:delighted, :delighted, :delighted]
  expect outcomes(Kit {}, people, 6) == [:kept_waiting, :kept_waiting, :gave_up]
  expect outcomes(Kit { helpers: [:tea_seller] }, people, 6)[2] == :kept_waiting
  expect outcomes(Kit { helpers: [:cashier] }, people, 6)[2] == :kept_waiting
}

test "the line is served in the order that it formed" {
  var day = Day(Kit {}, [regular(20), regular(0), regular(30), regular(10)])
  for _ in 0..50 { day.advance(flat_plan(6)) }
  expect day.line() == [3, 0, 2]
}

test "of two who reach the last place together, only one gets it" {
  latecomer = Person { ..regular(60), entrance: walking.place_in_line(9) }
  people = List.filled_by(10, i => regular(2 * i, hunger: 0)) + [latecomer, latecomer]
  expect outcomes(Kit {}, people, 6).count(ending => ending == :balked) == 1
}

test "the teasing follows the length of the line" {
  day = played(Day(Kit {}, [regular(0), regular(4)]), Plan { counts: [5, 1, 0, 0, 0] })
  expect day.tricks_performed == 1 + 5
}

test "the vendor plays his tricks in turn, and each comes off once, halfway through" {
  var day = Day(Kit { tricks: [:snatch, :bell, :stretch] }, [regular(0), regular(4)])
  var shown = List<(Int, Trick)>()
  for tick in 0..closing_tick {
    if day.advance(flat_plan(2)) is some(trick) { shown.push((tick, trick)) }
  }

  // The first customer gets their cone at tick 53, and the second is first teased at tick 74.
  expect shown == [(22 + 7, :snatch), (36 + 6, :bell), (74 + 10, :stretch), (94 + 7, :snatch)]
}

test "at closing time, those who have paid are served and the rest are sent home" {
  people = List.filled_by(7, i => regular(closing_tick - 60 + 4 * i))
  day = played(Day(Kit { helpers: [:cashier] }, people), flat_plan(6))
  expect day.visitors.map(visitor => visitor.cones) == [1, 1, 1, 1, 1, 0, 0]
  expect day.visitors.map(visitor => visitor.payments) == [1, 1, 1, 1, 1, 0, 0]
}

// The latecomer joins the line in the last tick before closing, and so hasn't paid yet.
test "neither the vendor nor the cashier takes money once the stall has closed" {
  latecomer = regular(closing_tick - 2)
  (outfit, people) = each(
    (Kit {}, [regular(0), latecomer]),
    (Kit { helpers: [:cashier] }, [regular(closing_tick - 20), latecomer]),
  )
  expect outcomes(outfit, people, 1) == [:delighted, :shut_out]
}

// The first buyer sees 48 + 56 + 24 + 28 + 12 + 14 = 182, and tips 4. The second waits too long.
test "the tally counts each visitor once" {
  customers: List<Person> = [regular(0), regular(4, hunger: 10), regular(8, hunger: 10)]
  people = customers + [stroller(28, -1, 280), stroller(28, -1, 800)]
  guests = played(Day(Kit {}, people), flat_plan(6)).visitors
  tally = Tally.of(guests)
  expect (tally.visitors, tally.buyers, tally.watchers, tally.passed) == (5, 2, 2, 1)
  expect tally.walked_away == 1 and tally.takings == 24 and tips_from(guests) == 4
}

test "a day with nobody in it ends at closing time" {
  expect played(Day(Kit {}, []), Plan {}).tick == closing_tick
}
