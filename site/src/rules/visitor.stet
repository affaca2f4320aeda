// One person's visit, from the edge of the promenade until they're gone. Only this file can take a
// payment or hand over a cone.
import ./kit { Kit }
import ./outcome { Event, Happening, Outcome }
import ./person { Person }
import ./plan { Price, TrickCount, usual_price }
import ./service { Beat, Service, longest_turn }
import ./sight { Body, Sight, Spot }
import ./tricks { Memory, Trick }
import ./walking

// A buyer who was teased, and is still in a good mood, tips a lira for each of these.
const wow_per_tip = 40
const spectators_per_tip = 5

// A spectator goes for a cone once their delight times their hunger reaches this. A high price or a
// long line puts them off.
fn temptation(price: Price, waiting: Int) -> Int { 10 * price * price + 700 * max(0, waiting - 5) }

const longest_attention = 100
const edging_ticks = 12

// Being teased tries a customer's patience this many times as fast as waiting does.
const teasing_strain = 2

pub type Doing =
  | expected
  | strolling
  | watching(since: Int)
  | heading_for_line
  | queuing
  | at_counter(Service)
  | leaving
  | gone

// What a visitor can tell about the world. `place` is how many are ahead of them in the line, and
// `board` is the price that's chalked up.
pub data Surroundings {
  tick: Int,
  is_open: Bool,
  kit: read Kit,
  crowd: [Body],
  place: Int,
  board: Price,
  is_counter_taken: Bool = false,
}

pub type Visitor {
  pub readonly person: Person,
  pub readonly at: Spot,
  pub readonly memory: Memory,
  pub readonly doing: Doing = :expected,
  // How the visit would be counted if it ended now.
  pub readonly outcome: Outcome = :missed,
  // This is none until they've decided on a cone.
  pub readonly agreed: Price?,
  pub readonly payments: Int = 0,
  // What they've paid for their cone, apart from any tip.
  pub readonly paid: Int = 0,
  pub readonly cones: Int = 0,
  pub readonly tip: Int = 0,
  // The sum of all the impressions that they've had today.
  pub readonly delight: Int = 0,
  // How many were watching when they were last teased, if they have been.
  audience: Size? = none,
  pub readonly waited: Int = 0,
  pub readonly story: List<Event> = [],
  // How many more ticks a spectator will stay without being impressed.
  attention: Int = 0,
}
  // Nobody pays twice, gets a cone for nothing, or leaves without one that they've paid for.
  claim 0 <= @cones <= @payments <= 1
  claim match @doing {
    :queuing => @cones == 0
    :at_counter(_) => @payments == 1 and @cones == 0
    :leaving | :gone => @cones == @payments
    else => @payments == 0
  }
  // Everyone who goes for a cone has agreed to a price, and nobody pays more than they agreed to.
  claim if @person.is_regular { @agreed == 10 }
  claim match @doing {
    :expected => @person.is_regular or @agreed is none
    :strolling | :watching(_) => @agreed is none
    :heading_for_line | :queuing | :at_counter(_) => @agreed is not none
    :leaving | :gone => true
  }
  claim if @payments == 1 { @agreed is some(price) and 5 <= @paid <= price } else { @paid == 0 }
  // Neither sum ever changes afterward, and their story gives no others.
  claim every method {
    (old @agreed is none or @agreed == old @agreed) and (old @payments == 0 or @paid == old @paid)
  }
  claim every event in @story { is_true_to(event.what, @agreed, @paid) }
  // Someone who found it too dear has left without deciding on a cone.
  claim if @outcome == :too_dear { @doing is :leaving | :gone and @agreed is none }
  // Someone who was sent away has paid nothing, doesn't come back, and their story ends there.
  claim if @outcome == :sent_away {
    @doing is :leaving | :gone and @payments == 0 and @story.last()?.what == :left(:sent_away)
  }
  claim every method { old @outcome != :sent_away or @outcome == :sent_away }
  // The buyers are just those who got a cone, and nobody who stands still is counted as passing.
  claim (@outcome.fate == :bought) == (@cones == 1)
  claim if @doing is :watching(_) | :queuing | :at_counter(_) { @outcome.fate != :passed }
  claim if @doing is :expected | :strolling { @outcome.fate == :passed }
  claim if @doing == :heading_for_line { @person.is_regular or @outcome.fate != :passed }
  // A passerby is counted as having passed just if they never stopped. A regular never ends up so.
  claim if @person.is_regular {
    @doing is :expected | :heading_for_line or @outcome.fate != :passed
  } else {
    (@outcome.fate == :passed) == (@story.count(event => event.what == :stopped) == 0)
  }
  // Nobody's wait begins before they join the line.
  claim if @doing is :expected | :strolling | :watching(_) | :heading_for_line { @waited == 0 }
  // Only a buyer who was teased and kept their patience tips, and a tip never costs the stall.
  claim @tip >= 0 and if @tip > 0 { @outcome == :delighted and @audience is not none }
  // They remember what they arrived with and each sighting in their story, no more and no less.
  claim every trick: Trick {
    @memory.times_seen(trick)
      == @person.memory.times_seen(trick) + @story.count(event => event.is_sighting_of(trick))
  }
  // Whatever happened in between, a trick that they see again impresses them less than it did.
  claim every later in 0..@story.size {
    every earlier in 0..later { wears_thin(@story[earlier].what, @story[later].what) }
  }
  claim every event in @story {
    if event.what is :saw(trick, impression) { 0 <= 2 * @memory.impression(trick) <= impression }
  }
  // Nothing but those sightings delights them.
  claim @delight == @story.sum(event => event.impression())
  // They stay who they are, and their story is only ever added to.
  claim every method {
    identical(@person, old @person) and continues(@story, old @story)
  }

spec fn wears_thin(earlier: Happening, later: Happening) -> Bool {
  if earlier is :saw(trick, first) and later is :saw(again, second) and again == trick {
    second < first or second == first == 0
  } else {
    true
  }
}

spec fn is_true_to(what: Happening, agreed: Price?, paid: Int) -> Bool {
  match what {
    :was_tempted(price) => agreed == price
    :paid(price) => paid == price
    else => true
  }
}

spec fn continues(story: [Event], earlier: [Event]) -> Bool {
  story.size >= earlier.size and every at, event in earlier { story[at] == event }
}

pub fn Visitor.new(person: Person) -> Visitor {
  agreed: Price? = if person.is_regular { usual_price } else { none }
  Visitor { person, at: person.entrance, memory: person.memory, agreed }
}

pub fn Visitor.is_present(self) -> Bool { @doing is not :expected | :gone }
pub fn Visitor.is_owed_a_cone(self) -> Bool { @payments > @cones }
pub fn Visitor.spent(self) -> Int { @paid + @tip }
pub fn Visitor.is_passing_by(self) -> Bool { not @person.is_regular and @outcome.fate == :passed }

// Someone who has paid the cashier is owed a cone, and so has to stay for it.
pub fn Visitor.can_be_sent_away(self) -> Bool { @doing == :queuing and @payments == 0 }

// The most ticks that the vendor could still have to spend on this visitor.
pub spec fn Visitor.work_left(self) -> Int {
  claim result >= 0

  match @doing {
    :at_counter(service) => service.work_left()
    :leaving | :gone => 0
    else => longest_turn + 1
  }
}

// Everyone on the promenade has an eye on the stall, until they turn to go.
pub spec fn Visitor.is_looking(self) -> Bool {
  @doing is :strolling | :watching(_) | :heading_for_line | :queuing | :at_counter(_)
}

pub spec fn Visitor.has_just_stopped(self, tick: Int) -> Bool {
  @doing is :watching(since) and since == tick and @attention == longest_attention
}

pub spec fn Visitor.is_teased_with(self, trick: Trick) -> Bool {
  @doing is :at_counter(service) and service.act == :teasing(trick)
}

// They've gone at least half a pace on their way.
pub spec fn Visitor.has_walked_on(self, earlier: Visitor) -> Bool {
  progress = if earlier.person.entrance.x < 0 { @at.x - earlier.at.x } else { earlier.at.x - @at.x }
  earlier.person.pace <= 0 or progress >= earlier.person.pace / 2
}

// Since `earlier`, they've seen this trick once and no other. With none, they've seen nothing.
pub spec fn Visitor.has_seen_only(self, seen: Trick?, earlier: Visitor) -> Bool {
  trick = seen else return identical(@memory, earlier.memory) and @delight == earlier.delight
  @delight == earlier.delight + earlier.memory.impression(trick) and every other: Trick {
    @memory.times_seen(other)
      == earlier.memory.times_seen(other) + if other == trick { 1 } else { 0 }
  }
}

// Since `earlier`, any price that they've agreed to is the board's, and anything that they've paid
// is the lower of their own price and the board's.
pub spec fn Visitor.has_dealt_at(self, board: Price, earlier: Visitor) -> Bool {
  (@agreed == earlier.agreed or (earlier.agreed is none and @agreed == board))
    and if @payments > earlier.payments {
      @agreed is some(price) and @paid == min(price, board)
    } else {
      @paid == earlier.paid
    }
}

// They've had time to settle in, and the show so far is worth this price and this line to them.
spec fn Visitor.would_decide_at(self, price: Int, around: Surroundings) -> Bool {
  @doing is :watching(since)
    and around.is_open
    and around.tick >= since + 12
    and @delight * @person.hunger >= 10 * price * price + 700 * max(around.place - 5, 0)
}

// Reacts to a trick. This is the only way that a passerby ever stops.
pub fn Visitor.react(edit self, trick: Trick, sight: Sight, tick: Int) {
  claim if old @doing == :strolling {
    (@doing is :watching(_))
      == (sight == :clear and (old self).memory.impression(trick) >= @person.fussiness)
  }

  claim if old @doing == :strolling { @doing == :strolling or @has_just_stopped(tick) }
  claim if sight != :clear {
    @memory == old @memory and @is_passing_by() == old @is_passing_by()
  }

  claim @has_seen_only(
    if sight == :clear and old @is_looking() { some(trick) } else { none },
    old self,
  )
  claim @work_left() == (old self).work_left() and @payments == old @payments
  claim @agreed == old @agreed and @paid == old @paid and @is_looking() == old @is_looking()

  if sight == :too_far or not @is_present() or @doing == :leaving { return }
  if sight == :blocked {
    @note(tick, :was_blocked(trick))
    if @doing is :watching(_) { @outcome = :crowded_out }
    if @outcome == :missed { @outcome = :hidden }
    return
  }

  impression = @memory.witness(trick)
  @delight += impression
  @story.push(Event { tick, what: :saw(trick, impression) })
  if @doing is :watching(_) {
    @attention = min(@attention + impression / 2, longest_attention)
    @outcome = if impression * 2 < trick.wow { :bored } else { :drifted_off }
  } else if @doing == :strolling and impression >= @person.fussiness {
    @outcome = :drifted_off
    @doing = :watching(tick)
    @attention = longest_attention
    @story.push(Event { tick, what: :stopped })
  } else if @doing == :strolling and @outcome != :stale {
    @outcome = if trick.wow >= @person.fussiness { :stale } else { :unimpressed }
  }
}

// Someone in the line pays, unless they already have.
pub fn Visitor.pay(edit self, board: Price, tick: Int) {
  claim identical(@memory, old @memory) and @has_dealt_at(board, old self)

  if @doing is :queuing and @payments == 0 {
    price = min(board, @agreed else panic("everyone in line has agreed to a price"))
    @payments += 1
    @paid = price
    @note(tick, :paid(price))
  }
}

pub fn Visitor.send_away(edit self, tick: Int) {
  claim if old @doing == :queuing and old @payments == 0 {
    @doing == :leaving and @outcome == :sent_away and @story.last()?.tick == tick
  } else {
    identical(self, old self)
  }

  claim identical(self, Visitor { ..old self, doing: @doing, outcome: @outcome, story: @story })

  if @can_be_sent_away() { @leave(:sent_away, tick) }
}

// The vendor spends a tick on this visitor, who's at the counter or at the head of the line.
pub fn Visitor.be_served(
  edit self,
  kit: Kit,
  wanted: TrickCount,
  trick: Trick,
  board: Price,
  tick: Int,
) -> Beat {
  proved require @doing is :queuing | :at_counter(_)
  claim @work_left() < (old self).work_left() and @payments >= old @payments
  claim identical(@memory, old @memory) and @has_dealt_at(board, old self)

  if @doing is not :at_counter(_) {
    has_prepaid = @payments == 1
    @pay(board, tick)
    @doing = :at_counter(Service(has_prepaid, kit))
    return :busy
  }

  var beat = Beat.busy
  if edit @doing is :at_counter(service) { beat = service.advance(kit, wanted, trick) }
  if beat == :handed_over {
    is_happy = @waited <= @person.patience(kit)
    @cones += 1
    if is_happy and @audience is some(spectators) {
      @tip = @delight / wow_per_tip + spectators / spectators_per_tip
    }

    @outcome = if is_happy { :delighted } else { :kept_waiting }
    @doing = :leaving
    @note(tick, :got_cone(@tip))
  }

  beat
}

// Takes a step, and decides whether to go on with what they're doing.
pub fn Visitor.live(edit self, around: Surroundings) {
  claim @is_passing_by() == old @is_passing_by() and identical(@memory, old @memory)
  claim @work_left() <= (old self).work_left() and @payments == old @payments
  claim (@doing is :at_counter(_)) == (old @doing is :at_counter(_))
  claim (@outcome == :sent_away) == (old @outcome == :sent_away)

  // Someone leaves the line just when they haven't paid, and their patience or the day has run out.
  claim if old @doing == :queuing {
    @waited == old @waited + 1
      and (@doing == :queuing)
        == (@payments == 1 or (around.is_open and @waited <= @person.patience(around.kit)))
  }

  claim if @doing == :queuing and old @doing != :queuing { around.is_open }
  claim @has_dealt_at(around.board, old self)

  // A spectator decides just when they're keen enough for the board's price. It's too dear just for
  // one who leaves and would have decided at ₺10, so never at that price or below.
  claim if old @doing is :watching(_) {
    (@doing == :heading_for_line) == (old self).would_decide_at(around.board, around)
      and (@outcome == :too_dear) == (@doing == :leaving and (old self).would_decide_at(10, around))
  }

  claim if @outcome == :too_dear and old @outcome != :too_dear { around.board > 10 }

  // Whatever the board says, only closing time or a full line turns back someone who has decided.
  claim if old @doing == :heading_for_line and around.is_open and around.place < 10 {
    @doing is :heading_for_line | :queuing
  }

  match @doing {
    :expected if around.tick >= @person.arrives => @doing = if @person.is_regular {
      :heading_for_line
    } else {
      :strolling
    }
    :expected | :gone => return
    :strolling | :leaving => {
      @at = walking.stroll(@at, @person, around.crowd)
      if @at.x * @person.direction() > walking.edge { @doing = :gone }
    }
    :watching(since) => @watch(around.tick - since < edging_ticks, around)
    :heading_for_line => @head_for_line(around)
    :queuing => @wait_in_line(around)
    :at_counter(service) => {
      @at = walking.step_toward(@at, walking.counter, 2 * @person.pace)
      @waited += if service.act is :teasing(_) { teasing_strain } else { 1 }
      if service.act is :teasing(_) { @audience = around.crowd.size }
    }
  }
}

fn Visitor.watch(edit self, is_edging_closer: Bool, around: Surroundings) {
  proved require @doing is :watching(_)

  @at = walking.shuffle(@at, around.crowd, is_edging_closer)
  @attention -= 1
  can_decide = around.is_open and not is_edging_closer
  if can_decide and @is_tempted_at(around.board, around.place) {
    @doing = :heading_for_line
    @agreed = around.board
    @note(around.tick, :was_tempted(around.board))
  } else if @attention <= 0 {
    is_too_dear = can_decide and @is_tempted_at(usual_price, around.place)
    @leave(if is_too_dear { :too_dear } else { @outcome }, around.tick)
  }
}

fn Visitor.is_tempted_at(self, price: Price, waiting: Int) -> Bool {
  @delight * @person.hunger >= temptation(price, waiting)
}

fn Visitor.head_for_line(edit self, around: Surroundings) {
  proved require @doing == :heading_for_line

  @at = walking.step_to_line(@at, @person, around.place)
  if not @at.is_within(30, walking.place_in_line(around.place)) { return }
  if not around.is_open {
    @leave(:shut_out, around.tick)
  } else if around.place >= walking.longest_line {
    @leave(:balked, around.tick)
  } else {
    // They've gone for a cone and don't have one yet, so for now they count as having walked away.
    // Whichever way they leave the line, that gives them their real outcome.
    @outcome = :shut_out
    @doing = :queuing
    @note(around.tick, :joined_line(around.place + Int(around.is_counter_taken)))
  }
}

fn Visitor.wait_in_line(edit self, around: Surroundings) {
  proved require @doing is :queuing

  @at = walking.step_toward(@at, walking.place_in_line(around.place), @person.pace)
  @waited += 1
  if @is_owed_a_cone() { return }
  if not around.is_open {
    @leave(:shut_out, around.tick)
  } else if @waited > @person.patience(around.kit) {
    @leave(:gave_up, around.tick)
  }
}

fn Visitor.leave(edit self, outcome: Outcome, tick: Int) {
  proved require @doing is :watching(_) | :heading_for_line | :queuing
  proved require @payments == 0 and outcome.fate is :watched | :walked_away
  proved require if outcome == :too_dear { @agreed is none }

  @doing = :leaving
  @outcome = outcome
  @story.push(Event { tick, what: :left(outcome) })
}

fn Visitor.note(edit self, tick: Int, what: Happening) {
  // A sighting or a stop goes into the story together with what it changes, in `react`.
  proved require what is not :saw(_, _) | :stopped
  proved require is_true_to(what, @agreed, @paid) and @outcome != :sent_away

  @story.push(Event { tick, what })
}
