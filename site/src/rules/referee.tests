// Plays whole days, and judges each tick as it passes and each visit from its story. The referee
// has its own copy of the rules and their numbers, so that a slip in the game's isn't repeated
// here. It shares only `sight_of`, which sight.tests compares with trigonometry.
import random
import ./calendar { Occasion }
import ./day { Day }
import ./kit { Helper, Kit }
import ./outcome { Event, Happening, Outcome }
import ./plan { Plan, Price, TrickCount }
import ./sight { Body, Paddle, Sight, sight_of }
import ./town
import ./tricks { Memory, Trick }
import ./visitor { Doing, Visitor }

const closing = 1200

// What the referee saw of someone's turn at the counter, or the tick at which they lost it.
data Turn { ticks_teased: Int = 0, audience: Int = 0, sent_away: Int? = none }

fn tick_of(guest: Visitor, is_wanted: fn(Happening) -> Bool) -> Int? {
  guest.story.first_where(event => is_wanted(event.what))?.tick
}

fn reason_for_passing(guest: Visitor) -> Outcome {
  seen =
    guest.story.filter_map(event => if event.what is :saw(trick, _) { some(trick) } else { none })
  if seen.any(trick => trick.wow >= guest.person.fussiness) { return :stale }
  if not seen.is_empty() { return :unimpressed }
  if guest.story.is_empty() { :missed } else { :hidden }
}

// It goes by the last thing that happened before they left, unless it was the price, which
// `judge_spectators` judged as they left.
fn reason_for_moving_on(guest: Visitor) -> Outcome {
  if guest.story.last()?.what == :left(:too_dear) { return :too_dear }
  match guest.story[guest.story.size - 2].what {
    :was_blocked(_) => :crowded_out
    :saw(trick, impression) if impression < trick.wow / 2 => :bored
    else => :drifted_off
  }
}

fn reason_for(guest: Visitor, turn: Turn, outfit: Kit) -> Outcome {
  if not guest.person.is_regular {
    if tick_of(guest, what => what == :stopped) is none { return reason_for_passing(guest) }
    if tick_of(guest, what => what is :was_tempted(_)) is none {
      return reason_for_moving_on(guest)
    }
  }

  ended = guest.story[guest.story.size - 1].tick
  joined = tick_of(guest, what => what is :joined_line(_)) else {
    return if ended < closing { :balked } else { :shut_out }
  }

  patience = (18 - guest.person.hunger) * if outfit.helpers.has(:tea_seller) { 30 } else { 20 }
  if tick_of(guest, what => what is :paid(_)) is none {
    if turn.sent_away is some(tick) {
      expect ended == tick
      return :sent_away
    }

    expect ended == min(joined + patience + 1, closing)
    return if ended < closing { :gave_up } else { :shut_out }
  }

  if ended - joined - 1 + turn.ticks_teased <= patience { :delighted } else { :kept_waiting }
}

// `boards` has the board's price at each tick.
fn judge_money(guest: Visitor, turn: Turn, boards: [Price]) {
  decided = tick_of(guest, what => what is :was_tempted(_))
  agreed: Price? = if guest.person.is_regular { 10 } else { decided.map(tick => boards[tick]) }
  expect guest.agreed == agreed
  is_tipping = guest.outcome == :delighted and turn.ticks_teased > 0
  tip = if is_tipping { guest.delight / 40 + turn.audience / 5 } else { 0 }
  dealings = guest.story.map(event => event.what).filter(what => what is :paid(_) | :got_cone(_))
  if guest.outcome.fate == :bought {
    paid = tick_of(guest, what => what is :paid(_)) else panic("a buyer has paid")
    price = min(boards[paid], agreed else panic("a buyer has agreed"))
    expect dealings == [:paid(price), :got_cone(tip)] and guest.spent() == price + tip
    expect paid < closing
  } else {
    expect dealings.is_empty() and guest.spent() == 0
  }
}

fn judge_order(guests: [Visitor]) {
  served = guests.filter_map(guest => {
    joined = try tick_of(guest, what => what is :joined_line(_))
    some((joined, try tick_of(guest, what => what is :got_cone(_))))
  })

  expect served.sorted() == served.sorted_by(ticks => ticks.1)
}

// Someone's time in the line and at the counter, and how many their story says were ahead.
data Stay { first_tick: Int, last_tick: Int, ahead: Int }

// Those ahead of someone are all who joined before them and are still there. Within a tick,
// people are sent away and a cone is handed over before anyone joins, and people join in the order
// of their numbers.
fn judge_places(guests: [Visitor]) {
  var stays = List<Stay>()
  for guest in guests {
    for event in guest.story {
      :joined_line(ahead) = event.what else continue
      has_gone_early = guest.outcome.fate == :bought or guest.outcome == :sent_away
      last_tick = guest.story[guest.story.size - 1].tick - Int(has_gone_early)
      stays.push(Stay { first_tick: event.tick, last_tick, ahead })
    }
  }

  stays.sort_by(stay => stay.first_tick)
  for at, stay in stays {
    expect stay.ahead == stays[..at].count(other => other.last_tick >= stay.first_tick)
  }
}

// How someone stood when a tick began.
data Stance { doing: Doing, body: Body }

fn stance_of(guest: Visitor, outfit: Kit) -> Stance {
  is_seated = guest.doing is :watching(_)
    and outfit.helpers.has(:usher)
    and guest.at.x * guest.at.x + guest.at.y * guest.at.y <= 640 * 640
  height = if is_seated { 105 } else if guest.person.is_child { 120 } else { 175 }
  Stance { doing: guest.doing, body: Body { at: guest.at, height } }
}

// A trick goes into the story of everyone within reach, as either seen or blocked.
fn judge_sightings(stances: [Stance], today: Day, trick: Trick) {
  spectators = stances.filter(stance => stance.doing is :watching(_)).map(stance => stance.body)
  for id, stance in stances {
    noted = today.visitors[id].story.filter(event => event.tick == today.tick - 1)
    is_looking = stance.doing is not :expected | :leaving | :gone
    sight = if is_looking {
      sight_of(stance.body, today.kit.paddle, spectators)
    } else {
      Sight.too_far
    }

    expect noted.count(event => event.what is :saw(seen, _) and seen == trick)
      == Int(sight == :clear)
    expect noted.count(event => event.what == :was_blocked(trick)) == Int(sight == :blocked)
  }
}

fn row_for(stances: [Stance]) -> Int {
  [0, 1, 1, 2, 2, 3, 3, 3, 4, 4, 4][stances.count(stance => stance.doing == :queuing)]
}

// A spectator who has settled in decides just when the show is worth the price and the line. The
// line that they see is the one left by the vendor, and by those with lower numbers who joined it.
fn judge_spectators(stances: [Stance], today: Day, board: Price) {
  tick = today.tick - 1
  var waiting = 0
  for id, stance in stances {
    if stance.doing == :queuing and today.visitors[id].doing is not :at_counter(_) { waiting += 1 }
  }

  for id, stance in stances {
    guest = today.visitors[id]
    if stance.doing != :queuing and guest.doing == :queuing { waiting += 1 }
    :watching(since) = stance.doing else continue
    keenness = guest.delight * guest.person.hunger - 700 * max(waiting - 5, 0)
    can_decide = tick < closing and tick >= since + 12
    has_decided = guest.story.last() == Event { tick, what: :was_tempted(board) }
    expect has_decided == (can_decide and keenness >= 10 * board.pow(2))
    expect has_decided == (guest.doing == :heading_for_line)
    expect (guest.outcome == :too_dear)
      == (guest.doing == :leaving and can_decide and keenness >= 1000)
  }
}

// The vendor leaves the change to any cashier, and teases as the plan says for this line.
fn judge_counter(stances: [Stance], today: Day, wanted: TrickCount) {
  id = today.visitors.find_where(guest => guest.doing is :at_counter(_)) else return
  :at_counter(service) = today.visitors[id].doing else panic("they're at the counter")
  :at_counter(earlier) = stances[id].doing else {
    expect service.act == if today.kit.helpers.has(:cashier) { :scooping } else { :counting_change }
    return
  }

  if service.elapsed == 0 and earlier.act is :scooping | :teasing(_) {
    expect (service.act is :teasing(_)) == (earlier.tricks_begun < wanted)
  }
}

// Until closing, a cashier has had four of the line pay. Without one, people pay as they step up.
fn judge_cashier(stances: [Stance], today: Day) {
  if today.tick > closing { return }
  var waiting = 0, paid = 0
  for id, stance in stances {
    if stance.doing != :queuing { continue }
    waiting += 1
    paid += today.visitors[id].payments
  }

  is_counter_free = not stances.any(stance => stance.doing is :at_counter(_))
  expect paid
    == min(waiting, if today.kit.helpers.has(:cashier) { 4 } else { Int(is_counter_free) })
}

// Plays the day under a new plan at every tick, and returns how each visit ended. Before each tick,
// it tries to send away `presses` people at random, whatever they're doing.
fn judge(take today: Day, seed: Int, presses: Int) -> List<Outcome> {
  var rng = random.new(seed), turns = List.filled(today.visitors.size, Turn {}), tricks_shown = 0
  var boards = List<Price>(), floor = 5
  while not today.is_over() {
    var stances = today.visitors.map(guest => stance_of(guest, today.kit))

    // Spectators would just wait for a cheap tick, so there are long spells without one.
    if today.tick % 150 == 0 { floor = rng.between(5, 20) }
    orders = Plan {
      counts: List.filled_by(5, _ => TrickCount(rng.below(7))),
      prices: List.filled_by(5, _ => Price(rng.between(floor, 30))),
    }

    // The row still counts those who are sent away, and the rest of the tick finds them leaving.
    row = row_for(stances)
    to_send_away = List.filled_by(presses, _ => rng.below(stances.size))
    for id in to_send_away {
      if stances[id].doing != :queuing or today.visitors[id].paid > 0 { continue }
      stances[id].doing = :leaving
      turns[id].sent_away = today.tick
    }

    boards.push(orders.prices[row])
    if today.advance(orders, to_send_away: to_send_away) is some(trick) {
      expect trick == today.kit.tricks[tricks_shown % today.kit.tricks.size]
      tricks_shown += 1
      judge_sightings(stances, today, trick)
    }

    judge_spectators(stances, today, boards[today.tick - 1])
    judge_counter(stances, today, orders.counts[row])
    judge_cashier(stances, today)
    expect today.tick < 2 * closing
    for id, guest in today.visitors {
      if guest.doing is :at_counter(service) and service.act is :teasing(_) {
        spectators = stances.count(stance => stance.doing is :watching(_))
        turns[id] = Turn { ticks_teased: turns[id].ticks_teased + 1, audience: spectators }
      }
    }
  }

  for id, guest in today.visitors {
    expect guest.doing == :gone and guest.outcome == reason_for(guest, turns[id], today.kit)
    expect (guest.outcome == :sent_away) == (turns[id].sent_away is not none)
    judge_money(guest, turns[id], boards)
  }

  judge_order(today.visitors)
  judge_places(today.visitors)
  today.visitors.map(guest => guest.outcome)
}

// Any kit, and locals who may have seen each trick a few times before.
fn any_day(seed: Int, occasion: Occasion) -> Day {
  var rng = random.new(seed)
  outfit = Kit {
    tricks: rng.sample(Trick.all, rng.between(1, 7)),
    paddle: Paddle.all[rng.below(4)],
    helpers: rng.sample(Helper.all, rng.below(5)),
  }

  var memories = List.filled(town.local_count, Memory())
  for edit memory in memories {
    for _ in 0..rng.below(20) { _ = memory.witness(Trick.all[rng.below(7)]) }
  }

  Day(outfit, town.people_for(seed, occasion, memories))
}

test "any day keeps the rules at every tick, and ends with each visit accounted for" (
  seed: Int,
  occasion: Occasion,
) {
  set_time_limit(120s)
  expect judge(any_day(seed, occasion), seed, 0).size == occasion.visitors
}

test "so does any day on which people are sent away" (seed: Int, occasion: Occasion) {
  set_time_limit(120s)
  presses = 1 + seed.floor_mod(8)
  expect judge(any_day(seed, occasion), seed, presses).size == occasion.visitors
}

test "the referee meets every way that a visit can end" {
  set_time_limit(120s)
  endings = Occasion.all.flat_map(occasion => judge(any_day(Int(occasion), occasion), 0, 0))
    + judge(any_day(0, :heat), 0, 2)
  expect Outcome.all.all(ending => endings.has(ending))
}
