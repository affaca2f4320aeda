import crc
import ./helpers {
  flat_plan, play_on, played, regular, season_after, shopping_list, sultans_season, tapered_plan,
}
import ./plan { Plan }

// Nobody is teased, so each customer pays just 10.
fn after_quiet_days(days: Int, customers: Int) -> Season {
  quiet = played(Day(Kit {}, List.filled_by(customers, i => regular(40 * i))), flat_plan(0))
  Season { ..Season(1), ledger: List.filled(days, Tally.of(quiet.visitors)) }
}

fn quiet_day(season: Season, occasion: Occasion) -> Day {
  played(season.begin(occasion), flat_plan(0))
}

test "an item is bought once, and only with money that's there" {
  var season = Season(1)
  season.buy(:trick(:flip))
  expect season.kit == Kit {}
  season = after_quiet_days(1, 27)
  season.buy(:trick(:flip))
  season.buy(:trick(:flip))
  season.buy(:trick(:bell))
  expect season.purse() == 150 and season.kit.tricks == [:snatch, :empty_cone, :flip]
  season.buy(:paddle(:long))
  expect season.purse() == 0 and season.kit.paddle == :long and season.takings() == 270
}

test "whatever the order of shopping, the kit has just what was paid for" (wishes: List<Item>) {
  var season = after_quiet_days(10, 30)
  var purse = 3000, owned = Kit {}
  for item in wishes {
    season.buy(item)
    var wanted = owned
    match item {
      :trick(trick) => if not owned.tricks.has(trick) { wanted.tricks.push(trick) }
      :helper(helper) => if not owned.helpers.has(helper) { wanted.helpers.push(helper) }
      :paddle(paddle) => if paddle.reach > owned.paddle.reach { wanted.paddle = paddle }
    }

    if wanted != owned and item.price() <= purse {
      owned = wanted
      purse -= item.price()
    }

    expect season.kit == owned and season.purse() == purse
  }
}

test "a day is banked once, in its turn, when it's over" {
  var season = Season(1)
  expect not season.bank(:opening, season.begin(:opening))
  expect not season.bank(:market, quiet_day(season, :market))
  first = quiet_day(season, :opening)
  expect season.bank(:opening, first)
  expect not season.bank(:opening, first) and not season.bank(:market, first)
  expect season.takings() == 70 and season.next_occasion() == :market
}

test "a day is refused by a season with other crowds, other memories or another kit" {
  var own = season_after(1, Plan {}, [])
  today = quiet_day(own, :market)
  var other = copy own
  match each(0..3) {
    0 => other.seed += 1
    1 => other = season_after(1, flat_plan(0), [])
    else => other.buy(:trick(:flip))
  }

  expect not other.bank(:market, today) and own.bank(:market, today)
}

test "each day's row has everyone who was forecast, and all the money in their stories" {
  set_time_limit(120s)
  var season = Season(1)
  for number, today in play_on(edit season, 10, Plan {}, []) {
    events = today.visitors.flat_map(guest => guest.story)
    paid = events.count(event => event.what == :paid(10))
    tips = events.sum(event => if event.what is :got_cone(tip) { tip } else { 0 })
    row = season.ledger[number]
    expect row.buyers == paid and row.takings == 10 * paid + tips
  }

  expect season.ledger.map(row => row.buyers + row.watchers + row.passed)
    == [220, 260, 300, 220, 440, 270, 350, 420, 470, 600]
}

test "locals come back remembering just what they saw" {
  var season = Season(1)
  yesterday = played(season.begin(:opening), Plan {})
  expect season.bank(:opening, yesterday)
  today = season.begin(:neighbors)
  expect today.visitors.any(visitor => visitor.memory != Memory())
  for visitor in today.visitors {
    local = visitor.person.local
    earlier =
      yesterday.visitors.first_where(other => local is not none and other.person.local == local)
    expect visitor.memory == (earlier?.memory else Memory())
  }
}

test "a season comes back from its save just as it was" {
  season = season_after(each(0, 3), Plan {}, shopping_list)
  expect json.try_decode<Season>(json.encode(season)) == season
}

test "the game rewards shopping, and teasing less as the line grows" {
  set_time_limit(120s)
  best = season_after(10, tapered_plan(), shopping_list)
  expect best.rank() == :legend
  expect 2 * season_after(10, tapered_plan(), []).takings() < best.takings()
  expect 2 * season_after(10, flat_plan(0), shopping_list).takings() < best.takings()
  expect 2 * season_after(10, flat_plan(6), shopping_list).takings() < best.takings()
}

test "the right prices make a Sultan of the Shore, which takes ₺14,000" {
  set_time_limit(120s)
  priced = sultans_season()
  expect priced.takings() == 14_182 and priced.rank() == :sultan and priced.next_rank() is none
  expect Rank.all.map(rank => rank.takings) == [0, 2500, 4500, 7000, 10_000, 14_000]
}

// The checksum was taken from the game's first version, so only a deliberate retuning may change
// it.
test "apart from names, everyone's every visit in the first season is as it has always been" {
  set_time_limit(120s)
  var season = Season(3), checksum: u32 = 0
  for today in play_on(edit season, 10, tapered_plan(), shopping_list) {
    for guest in today.visitors {
      facts = [guest.person.looks, guest.person.arrives, guest.at.y, guest.delight, guest.tip]
      visit = "{json.encode(facts)} {guest.outcome.name} {json.encode(guest.story.map(event => event.tick))}"
      checksum = crc.crc32(checksum, visit)
    }
  }

  expect season.takings() == 10_033 and checksum == 198_985_109
}
