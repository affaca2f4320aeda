// Makes up the people who come on a given day. The same seed always gives the same people.
import random { Rng }
import ./calendar { Occasion }
import ./day { closing_tick, ticks_per_hour }
import ./person { Person }
import ./sight { Spot }
import ./tricks { Memory, Trick }
import ./walking

pub const local_count = 120

// How busy each hour is. There's a rush at lunch, and a larger one toward evening.
const bustle = [4.0, 4.0, 6.0, 4.0, 2.0, 2.0, 5.0, 7.0, 4.0, 1.0]

const local_names = "Ayşe Mehmet Elif Emre Zeynep Can Defne Murat Selin Kerem Leyla Baran Ece Ozan Nur Deniz Yusuf Melek Arda Sevgi"
const tourist_names = """
  Anna Ben Chloé Diego Emma Femi Greta Hiro Ines Jonas Kofi Lena Mateo Nadia Oscar Priya Quinn
  Rosa Sven Tara Umar Vera Wei Yara Zofia Amara Bruno Carlos Dalia Erik Fiona Goran Hana Ivan
  Julia Kenji Luca Maya Noah Olga Pablo Ravi Sara Tomas Ulla Viktor Wanda Ximena Yuki Zane
  """
const initials = "ABDEGKMOSTCFHJLNPRVW"
const tourist_name_count = 1000

// No two numbers give the same name, until every name has had every initial.
fn name_from(names: Str, number: Int) -> Text {
  words = names.words().list()
  "{words[number % words.size]} {Char(initials[number / words.size % initials.size])}."
}

// Takes a name out of those that are left. The draw doesn't depend on how many that is, so naming
// someone has no effect on who comes after them.
fn draw_tourist_name(edit rng: Rng, edit names_left: List<Int>) -> Text {
  name_from(tourist_names, names_left.swap_remove(rng.below(tourist_name_count) % names_left.size))
}

// A local brings their own memory, and anyone else has seen nothing.
pub spec fn arrives_remembering(person: Person, memories: [Memory]) -> Bool {
  match person.local {
    some(local) => 0 <= local < memories.size and identical(person.memory, memories[local])
    none => every trick: Trick { person.memory.times_seen(trick) == 0 }
  }
}

pub spec fn has_no_local_twice(people: [Person]) -> Bool {
  every later in 0..people.size {
    local = people[later].local
    every earlier in 0..later { local is none or local != people[earlier].local }
  }
}

// They're there at opening, or they walk in from either end.
spec fn comes_on_foot(person: Person) -> Bool {
  person.arrives == 0 or person.entrance.x.abs() == walking.edge
}

// Everyone who'll come, in the order that they arrive. `memories` has one for each local.
pub fn people_for(seed: Int, occasion: Occasion, memories: [Memory]) -> List<Person> {
  claim result.size == occasion.visitors
  claim every person in result { arrives_remembering(person, memories) }

  // No local comes twice, or one of their two memories of the day would be lost.
  claim has_no_local_twice(result)

  // Nobody appears out of thin air.
  claim every person in result { comes_on_foot(person) }

  var rng = random.stream(seed, Int(occasion))
  var people = List<Person>()
  var names_left = List.filled_by(tourist_name_count, number => number)
  locals = rng.sample(List.filled_by(local_count, number => number), occasion.locals)
  for at, local in locals {
    invariant people.size == at and every i in 0..at { people[i].local == locals[i] }
    invariant every person in people { arrives_remembering(person, memories) }
    invariant every person in people { comes_on_foot(person) }

    people.push(Person {
      ..passerby(edit rng, edit names_left, occasion, local % 7 == 0),
      name: name_from(local_names, local),
      local: some(local),
      memory: memories[local],
      looks: local * 7919,
    })
  }

  prove has_no_local_twice(people)
  for turn in 0..occasion.regulars {
    invariant every person in people { comes_on_foot(person) }

    people.push(regular(edit rng, edit names_left, occasion, turn))
  }

  while people.size < occasion.visitors {
    is_child = rng.below(100) < occasion.children
    people.push(passerby(edit rng, edit names_left, occasion, is_child))
  }

  people.sort_by(person => person.arrives)
  people
}

fn passerby(
  edit rng: Rng,
  edit names_left: List<Int>,
  occasion: Occasion,
  is_child: Bool,
) -> Person {
  // A few are already out walking when the stall opens.
  is_early = rng.chance(0.07)
  hour = rng.weighted(bustle) else panic("some hour is busy")
  side = if rng.chance(0.5) { -1 } else { 1 }
  Person {
    name: draw_tourist_name(edit rng, edit names_left),
    arrives: if is_early { 0 } else { hour * ticks_per_hour + rng.below(ticks_per_hour) },
    entrance: Spot {
      x: side * if is_early { rng.between(100, walking.edge) } else { walking.edge },
      y: rng.between(walking.nearest_lane + 60, walking.farthest_lane),
    },
    pace: rng.between(10, 16),
    is_child,
    hunger: min(rng.between(0, occasion.hunger), 10),
    fussiness: if is_child { rng.between(15, 60) } else { rng.between(20, 95) },
    looks: rng.below(1_000_000),
  }
}

// The regulars are spread evenly over the day, so a stall that has gone quiet can start up again.
fn regular(edit rng: Rng, edit names_left: List<Int>, occasion: Occasion, turn: Int) -> Person {
  person = passerby(edit rng, edit names_left, occasion, false)
  end_of_lane = Spot { x: -person.direction() * walking.edge, y: person.entrance.y }
  Person {
    ..person,
    is_regular: true,
    hunger: max(person.hunger, 6),
    arrives: turn * closing_tick / occasion.regulars,
    entrance: if turn == 0 { Spot { x: 380, y: 160 } } else { end_of_lane },
  }
}
