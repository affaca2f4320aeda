import ../rules/day { Day }
import ../rules/helpers { flat_plan, regular }
import ../rules/kit { Kit }

// The second customer joins at tick 5 and steps up at tick 28, and a turn takes 25 ticks. The day
// has 1,199 ticks after its first, over a width of 900.
test "the chart has the line and the sales at their times" {
  var short_film = Film(Day(Kit {}, [regular(0), regular(4)]), flat_plan(0))
  short_film.roll_to(5000, flat_plan(0))
  expect marks_in(short_film)
    == [Mark { tick: 27, fate: :bought }, Mark { tick: 53, fate: :bought }]
  expect area(short_film, 2, frame => frame.waiting).contains("H0.8V39.0H1.5V62.0H3.8V39.0H21")
}
