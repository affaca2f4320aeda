import ./day { Day }
import ./kit { Helper, Kit }
import ./plan { Plan, TrickCount }
import ./sight { Paddle }
import ./tally { Tally }
import ./tricks { Trick }

fn people(seed: Int, occasion: Occasion) -> List<Person> {
  people_for(seed, occasion, List.filled(local_count, Memory()))
}

test "each day brings the crowd that was forecast, and no local comes twice" {
  occasion = Occasion.all[each(0..10)]
  everyone = people(1, occasion)
  expect everyone.size == occasion.visitors
  expect everyone.count(person => person.is_regular) == occasion.regulars
  locals = everyone.filter(person => person.local is not none)
  expect Set.of(locals.map(person => person.name)).size == occasion.locals
  expect everyone.all(person => 0 <= person.arrives < closing_tick)
}

test "the seed decides who comes" {
  expect people(1, :market) == people(1, :market)
  expect people(1, :market) != people(2, :market)
}

test "any day ends with its books straight, however the plan is changed" {
  set_time_limit(120s)
  seed = each(0..10)
  var rng = random.new(seed)
  outfit = Kit {
    tricks: rng.sample(Trick.all, rng.between(1, 7)),
    paddle: Paddle.all[rng.below(4)],
    helpers: rng.sample(Helper.all, rng.below(5)),
  }

  var today = Day(outfit, people(seed, Occasion.all[seed]))
  while not today.is_over() {
    today.advance(Plan { counts: List.filled_by(5, _ => TrickCount(rng.below(7))) })
    expect today.tick < 2 * closing_tick
    expect today.line().size <= walking.longest_line
    expect today.visitors.count(visitor => visitor.doing is :at_counter(_)) <= 1
  }

  for visitor in today.visitors {
    paid = visitor.story.count(event => event.what == :paid(10))
    expect paid <= 1 and paid == visitor.story.count(event => event.what is :got_cone(_))
    has_stopped = visitor.person.is_regular or visitor.story.any(event => event.what == :stopped)
    expect has_stopped == (visitor.outcome.fate != :passed)
  }

  expect Tally.of(today.visitors).buyers > 0
}

test "the first season's third regular walks in from the end of the promenade" {
  third = people(3, :opening).filter(person => person.is_regular)[2]
  expect third.arrives == 342 and third.entrance.x.abs() == walking.edge
}

test "the first season's festival has 600 different names" {
  expect Set.of(people(3, :festival).map(person => person.name)).size == 600
}

test "in any season, a name means one person each day, and a local's is theirs alone" (seed: Int) {
  var owners = Map<Text, Int?>(), names = Map<Int, Text>()
  for occasion in Occasion.all {
    everyone = people(seed, occasion)
    expect Set.of(everyone.map(person => person.name)).size == everyone.size
    for person in everyone {
      expect owners.get_or_insert(person.name, person.local) == person.local
      expect not person.name.bytes.any(byte => byte.is_digit())
      if person.local is some(local) {
        expect names.get_or_insert(local, person.name) == person.name
      }
    }
  }

  // A season that was saved earlier has met the locals by these names.
  expect names.get(0) == "Ayşe A." and names.get(119) == "Sevgi K."
}
