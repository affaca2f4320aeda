import random
import ./helpers { flat_plan, played, regular, stroller }
import ./kit { Kit }
import ./plan { Price, TrickCount }
import ./season { Season }

fn small_day() -> Day { Day(Kit {}, [regular(0), regular(4), stroller(28, -1, 280)]) }

test "a frame shows its own tick, whatever happened later" {
  var film = Film(small_day(), flat_plan(2))
  film.roll_to(5000, flat_plan(2))
  frame = film.frames[29]
  expect frame.service?.act == :teasing(:snatch)
  expect (frame.waiting, frame.crowd.size, frame.sold, frame.takings) == (1, 1, 0, 10)
  expect frame.figures[2].latest == Event { tick: 29, what: :stopped }
  expect film.frames[27].figures.size == 2

  // The first buyer saw 104 and tips 2, and the second saw 156 and tips 3.
  last = film.frames[film.last_tick()]
  expect last.figures.is_empty() and last.sold == 2 and last.takings == 25
}

test "filming a day doesn't change it, however the filming is split up" {
  stride = each(1, 7, 500)
  var film = Film(small_day(), Plan {})
  while not film.day.is_over() { film.roll_to(film.last_tick() + stride, Plan {}) }
  expect film.day == played(small_day(), Plan {})
}

test "a day that's shot again has the same frames and stories, whenever the plan was changed" {
  set_time_limit(120s)
  longest_stride = each(1, 7, 60, 500)
  var rng = random.new(longest_stride)
  start = Season(longest_stride).begin(:opening)
  var film = Film(start, Plan {})
  while not film.day.is_over() {
    orders = Plan {
      counts: List.filled_by(5, _ => TrickCount(rng.below(7))),
      prices: List.filled_by(5, _ => Price(rng.between(5, 30))),
    }

    film.roll_to(film.last_tick() + rng.between(0, longest_stride), orders)
  }

  again = Film.reshoot(start, film.plans, film.sent_away)
  expect again.day == film.day and again.frames == film.frames
}

test "each frame draws everyone who's there once, where they are and as they are" {
  outfit = Kit { helpers: [:cashier] }
  var today = Day(outfit, [regular(0), regular(4, hunger: 8), stroller(28, -1, 280)])
  var film = Film(today, Plan {})
  film.roll_to(5000, Plan {})
  for frame in film.frames {
    starts = today.visitors.map(guest => guest.at)
    today.advance(Plan {})
    for id, guest in today.visitors {
      drawn = frame.figures.filter(figure => figure.id == id)
      expect drawn.size == if guest.doing is :expected | :gone { 0 } else { 1 }
      shown = drawn.first() else continue
      expect (shown.from, shown.to, shown.doing) == (starts[id], guest.at, guest.doing)
      expect shown.has_cone == (guest.cones == 1)
      expect shown.is_owed_a_cone == (guest.payments == 1 and guest.cones == 0)
    }
  }

  // The second customer joined the line at tick 5, and will wait for 200.
  expect film.frames[55].figures.first_where(figure => figure.id == 1)?.patience == 0.75
}

// The first customer joins the line in tick 1, and steps up in tick 2.
test "a frame has the price of the row that its tick began in, which is what a customer pays" {
  orders = Plan { counts: [0; 5], prices: [9, 7, 5, 5, 5] }
  var film = Film(small_day(), orders)
  film.roll_to(5000, orders)
  expect film.frames[..4].map(frame => (frame.waiting, Int(frame.price), frame.takings))
    == [(0, 9, 0), (1, 9, 0), (0, 7, 7), (0, 9, 7)]
}

test "a day that's shot again has the same people sent away at the same moments" {
  set_time_limit(120s)
  longest_stride = each(1, 7, 60)
  var rng = random.new(longest_stride), sent = Map<Int, Int>()
  start = Season(longest_stride).begin(:heat)
  var film = Film(start, Plan {})
  while not film.day.is_over() {
    for id in film.day.line() {
      if rng.below(300) >= longest_stride { continue }
      film.send_away(id)
      _ = sent.get_or_insert(id, film.day.tick)
    }

    film.roll_to(film.last_tick() + rng.between(0, longest_stride), Plan {})
  }

  again = Film.reshoot(start, film.plans, film.sent_away)
  expect again.day == film.day and again.frames == film.frames
  expect sent.size > 3 and again.day.count_of(:sent_away) == sent.size
  for id, tick in sent {
    expect again.day.visitors[id].story.last() == Event { tick, what: :left(:sent_away) }
  }
}

test "sending someone away waits for the next frame, and is kept once, if they can be sent away" {
  var film = Film(small_day(), Plan {})
  film.roll_to(30, Plan {})
  for id in [0, 1, 1, 2] { film.send_away(id) }
  expect [0, 1, 2].map(id => film.is_being_sent_away(id)) == [false, true, false]
  expect film.sent_away.values() == [[1]] and film.day.line() == [1]
  film.roll_to(31, Plan {})
  expect film.frames[30..].map(frame => frame.waiting) == [1, 0] and not film.is_being_sent_away(1)
}
