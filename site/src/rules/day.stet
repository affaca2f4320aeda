// A day on the promenade, a tick at a time. It's all decided by the people, the kit, the plan
// and whom the player sends away.
//
// `Day.advance` runs a tick, and its five steps follow it in order. The claims here are rules of
// the game, which day_rules.stet spells out, except for those under "For the proof". Those only say
// what `advance` needs to know of a step, in the words of day_proof.stet.
import ./kit { Kit }
import ./outcome { Outcome }
import ./person { Person }
import ./plan { LineLength, Plan, Price, TrickCount, line_length }
import ./sight { Body, sight_of, stage }
import ./tricks { Trick }
import ./visitor { Surroundings, Visitor }

part day_rules, day_proof

// At normal speed, an hour on the promenade takes twelve seconds on the screen.
pub const ticks_per_second = 10.0
pub const opening_hour = 10
pub const ticks_per_hour = 120
pub const closing_tick = 10 * ticks_per_hour

// The usher has cushions for spectators this near, and the cashier gets this far down the line.
const usher_range = 640
const seated_height = 105
pub const cashier_range = 4

pub type Day {
  pub readonly kit: Kit,
  pub readonly visitors: List<Visitor>,
  pub readonly tick: Int = 0,
  pub readonly tricks_performed: Size = 0,
  // How many ticks began with the stall open, and nobody at the counter or in line.
  pub readonly idle_ticks: Size = 0,
}
  // The vendor serves one customer at a time, and plays only the tricks that he knows.
  claim every id, visitor in @visitors {
    every other_id, other in @visitors {
      if visitor.doing is :at_counter(_) and other.doing is :at_counter(_) { id == other_id }
    }
  }
  claim every visitor in @visitors {
    if visitor.doing is :at_counter(service) and service.act is :teasing(trick) {
      @kit.tricks.has(trick)
    }
  }

pub fn Day.new(kit: Kit, people: [Person]) -> Day {
  claim result.visitors.size == people.size and result.kit == kit
  claim every id, person in people {
    identical(result.visitors[id].person, person) and result.visitors[id].story.is_empty()
  }

  Day { kit, visitors: people.map(person => Visitor(person)) }
}

// Runs one tick, and returns the trick that came off in it, if one did. `to_send_away` has the
// numbers of those whom the player has sent away since the last.
pub fn Day.advance(edit self, plan: Plan, to_send_away: [Int] = []) -> ignorable Trick? {
  // A tick has the same people and the same kit as the last.
  claim @visitors.size == old @visitors.size and @kit == old @kit and @tick == old @tick + 1
  claim nobody_is_swapped(@visitors, old @visitors)

  // Tricks are played on customers.
  claim is_played_on_a_paid_customer(result, old @visitors)
  claim comes_off_halfway(result, old @visitors)

  // A passerby stops only for a trick within sight.
  claim just_those_in_view_see(result, @visitors, old @visitors, @kit, old @crowd(), to_send_away)
  claim passersby_stop_only_for(result, @visitors, old @visitors, @kit, old @crowd())
  claim impressed_strollers_stop_for(result, @visitors, old @visitors, @kit, old @crowd())
  claim other_strollers_walk_on(@visitors, old @visitors)

  // The line is served in the order that it formed.
  claim nobody_jumps_the_line(@visitors, old @visitors, to_send_away)
  claim the_line_keeps_its_order(@visitors, old @visitors)
  claim people_wait_as_long_as_they_can(@visitors, old @visitors, old @tick, @kit, to_send_away)

  // Only those whom the player picks are sent away.
  claim just_those_picked_are_sent_away(@visitors, old @visitors, to_send_away)
  claim nobody_who_paid_is_put_out(@visitors, old @visitors)

  // Money is taken only while the stall is open, and by the row that's in force as the tick begins.
  claim if old @tick >= closing_tick { nobody_paid(@visitors, old @visitors) }
  claim everyone_dealt_at(plan.prices[Int(old @row())], @visitors, old @visitors)

  // Everyone who pays is served in the end. No payment is forgotten, and while a cone is owed, each
  // tick uses up some of a store of work that never grows and can't go below zero.
  claim every id, earlier in old @visitors { @visitors[id].payments >= earlier.payments }
  claim work_for(@visitors) <= work_for(old @visitors)
  claim if (any visitor in old @visitors { visitor.is_owed_a_cone() }) {
    work_for(@visitors) < work_for(old @visitors)
  }

  // These are read before anything happens, so that the whole tick has one crowd and one price,
  // whoever stops or leaves the line in it.
  crowd = @crowd()
  row = @row()
  board = plan.price_for(row)
  is_idle = not @visitors.any(visitor => visitor.doing is :queuing | :at_counter(_))
  if @is_open() and is_idle { @idle_ticks += 1 }

  // People are sent away first, since once they had paid, they'd have to stay for their cone.
  @send_away(to_send_away)
  line = @line()

  // The cashier goes ahead of the vendor, so that whoever steps up has no change to wait for.
  if @is_open() and @kit.employs(:cashier) {
    @collect_from(line[..min(line.size, cashier_range)], board)
  }

  // A trick comes off before anyone moves, so they see it from where `crowd` has them standing.
  trick = @serve(line, plan.tricks_for(row), board)
  if trick is some(shown) { @perform(shown, crowd) }
  spec served = self

  // People move last, so nobody walks past a trick that stops them, or gives up as their turn
  // comes.
  @move_everyone(crowd, board)

  // If the vendor was idle because the head of the line is too late, sending them home is progress.
  proof less_for_one_is_less_in_all(@visitors, served.visitors)
  @tick += 1
  trick
}

fn Day.send_away(edit self, to_send_away: [Int]) {
  // For the proof
  claim follows(@visitors, old @visitors) and nobody_paid(@visitors, old @visitors)
  claim nobody_saw_anything(@visitors, old @visitors)
  claim only_the_picked_change(@visitors, old @visitors, to_send_away)

  // Most ticks have nobody to look for.
  if to_send_away.is_empty() { return }
  for id, edit visitor in @visitors {
    if to_send_away.has(id) { visitor.send_away(@tick) }
  }
}

fn Day.collect_from(edit self, ids: [Int], board: Price) {
  // For the proof
  claim nobody_was_sent_away(@visitors, old @visitors)
  claim everyone_dealt_at(board, @visitors, old @visitors)
  claim nobody_saw_anything(@visitors, old @visitors)
  claim leaves_views_alone(@visitors, old @visitors, @kit)
  claim follows(@visitors, old @visitors) and leaves_passersby_alone(@visitors, old @visitors)
  claim leaves_places_alone(@visitors, old @visitors)

  for id in ids { @visitors[id].pay(board, @tick) }
}

// The vendor works on whoever is at the counter, or else on the head of the line. Returns the trick
// that comes off, if one does.
fn Day.serve(edit self, line: [Int], wanted: TrickCount, board: Price) -> Trick? {
  // For the proof
  proved require every id in line { 0 <= id < @visitors.size and @visitors[id].doing == :queuing }
  proved require if line.is_empty() {
    every visitor in @visitors { visitor.doing != :queuing }
  }

  proved require is_headed_by_longest_wait(line, @visitors)

  claim follows(@visitors, old @visitors) and leaves_passersby_alone(@visitors, old @visitors)
  claim nobody_saw_anything(@visitors, old @visitors)
  claim is_played_on_a_paid_customer(result, old @visitors)
  claim comes_off_halfway(result, old @visitors)
  claim nobody_jumps_the_line(@visitors, old @visitors, [])
  claim nobody_was_sent_away(@visitors, old @visitors)
  claim if result is not none { leaves_views_alone(@visitors, old @visitors, @kit) }
  claim if not @is_open() { nobody_paid(@visitors, old @visitors) }
  claim everyone_dealt_at(board, @visitors, old @visitors)
  claim leaves_the_rest_of_the_line_alone(@visitors, old @visitors)
  claim if (any visitor in old @visitors { visitor.doing is :queuing | :at_counter(_) }) {
    work_for(@visitors) < work_for(old @visitors)
      or (result is none and @has_someone_to_send_home())
  }

  id = @visitors.find_where(visitor => visitor.doing is :at_counter(_)) else try line.first()
  if not @is_open() and not @visitors[id].is_owed_a_cone() { return none }
  beat = @visitors[id].be_served(@kit, wanted, @kit.trick_after(@tricks_performed), board, @tick)
  :snatched(trick) = beat else return none
  @tricks_performed += 1
  trick
}

// Everyone on the promenade reacts to a trick, by what they can see of it.
fn Day.perform(edit self, trick: Trick, crowd: [Body]) {
  // For the proof
  claim nobody_was_sent_away(@visitors, old @visitors)
  claim follows(@visitors, old @visitors) and leaves_counter_alone(@visitors, old @visitors)
  claim just_those_in_view_see(trick, @visitors, old @visitors, @kit, crowd, [])
  claim passersby_stop_only_for(trick, @visitors, old @visitors, @kit, crowd)
  claim impressed_strollers_stop_for(trick, @visitors, old @visitors, @kit, crowd)
  claim strollers_go_on_or_stop_at(@tick, @visitors, old @visitors)
  claim every id, earlier in old @visitors { @visitors[id].at == earlier.at }
  claim nobody_paid(@visitors, old @visitors)
  claim leaves_prices_alone(@visitors, old @visitors)
  claim leaves_the_line_alone(@visitors, old @visitors)

  for edit visitor in @visitors {
    if not visitor.is_present() { continue }
    visitor.react(trick, sight_of(body_of(visitor, @kit), @kit.paddle, crowd), @tick)
  }
}

// Everyone takes a step, and may decide on a cone, join the line or leave.
fn Day.move_everyone(edit self, crowd: [Body], board: Price) {
  // For the proof
  claim nobody_was_sent_away(@visitors, old @visitors)
  claim the_line_waits_a_tick(@visitors, old @visitors)
  claim follows(@visitors, old @visitors) and leaves_counter_alone(@visitors, old @visitors)
  claim the_same_people_are_passing_by(@visitors, old @visitors)
  claim nobody_saw_anything(@visitors, old @visitors)
  claim every_stroller_walks_on(@visitors, old @visitors)
  claim those_who_just_stopped_stay(@tick, @visitors, old @visitors)
  claim nobody_paid(@visitors, old @visitors) and everyone_dealt_at(board, @visitors, old @visitors)
  claim every id, earlier in old @visitors {
    stays_or_gives_up(@visitors[id], earlier, @tick, @kit)
  }

  var line = @line()
  is_open = @is_open()
  is_counter_taken = @visitors.any(visitor => visitor.doing is :at_counter(_))
  for id in 0..@visitors.size {
    // Walking takes nobody to the counter or away from it.
    invariant leaves_counter_alone(@visitors, old @visitors)

    // Those who have had their step have made up their minds about the line.
    invariant every done in 0..id {
      stays_or_gives_up(@visitors[done], (old @visitors)[done], @tick, @kit)
    }

    place = line.find(id) else line.size
    @visitors[id].live(Surroundings {
      tick: @tick,
      is_open,
      kit: @kit,
      crowd,
      place,
      board,
      is_counter_taken,
    })

    // Two people can reach the line in one tick, and the second has to see the first.
    if place == line.size and @visitors[id].doing == :queuing { line.push(id) }
  }
}

pub fn Day.people(self) -> List<Person> {
  // For the proof
  claim result.size == @visitors.size
  claim every id, visitor in @visitors { identical(result[id], visitor.person) }

  @visitors.map(visitor => visitor.person)
}

pub fn Day.is_open(self) -> Bool { @tick < closing_tick }

pub fn Day.is_over(self) -> Bool {
  claim if result {
    every visitor in @visitors { visitor.cones == visitor.payments }
  }

  claim result == (@tick >= closing_tick and every visitor in @visitors { visitor.doing == :gone })

  not @is_open() and @visitors.all(visitor => visitor.doing == :gone)
}

pub fn Day.count_of(self, ending: Outcome) -> Size {
  @visitors.count(visitor => visitor.outcome == ending)
}

pub fn is_seated(visitor: Visitor, kit: Kit) -> Bool {
  visitor.doing is :watching(_) and kit.employs(:usher) and visitor.at.is_within(usher_range, stage)
}

fn body_of(visitor: Visitor, kit: Kit) -> Body {
  // People see and block from where they are, at their full height unless the usher seated them.
  spec has_cushion = visitor.doing is :watching(_)
    and kit.helpers.has(:usher)
    and visitor.at.x * visitor.at.x + visitor.at.y * visitor.at.y <= usher_range * usher_range
  claim result.at == visitor.at
  claim if has_cushion {
    result.height < visitor.person.height()
  } else {
    result.height == visitor.person.height()
  }

  height = if is_seated(visitor, kit) { seated_height } else { visitor.person.height() }
  Body { at: visitor.at, height }
}

// Only spectators block the view. Anyone who's walking is out of the way in a moment.
pub fn Day.crowd(self) -> List<Body> {
  claim every visitor in @visitors {
    if visitor.doing is :watching(_) { result.has(body_of(visitor, @kit)) }
  }

  claim every body in result {
    any visitor in @visitors {
      visitor.doing is :watching(_) and body == body_of(visitor, @kit)
    }
  }

  claim result.size == @visitors.count(visitor => visitor.doing is :watching(_))

  var bodies = List<Body>()
  for visitor in @visitors {
    if visitor.doing is :watching(_) { bodies.push(body_of(visitor, @kit)) }
  }

  bodies
}

// The numbers of the visitors who are waiting, in the order that they joined the line.
pub fn Day.line(self) -> List<Int> {
  // For the proof
  claim every id in result { 0 <= id < @visitors.size and @visitors[id].doing is :queuing }
  claim if result.is_empty() {
    every visitor in @visitors { visitor.doing is not :queuing }
  }

  claim result.size == @visitors.count(visitor => visitor.doing is :queuing)
  claim is_headed_by_longest_wait(result, @visitors)

  var line = List<Int>()
  for id, visitor in @visitors {
    if visitor.doing is :queuing { line.push(id) }
  }

  line.sort_by(id => -@visitors[id].waited)
  prove every id, visitor in @visitors {
    if visitor.doing is :queuing { line.has(id) }
  }

  line
}

// The row of the plan that's in force for the whole of the next tick.
pub fn Day.row(self) -> LineLength {
  spec waiting = @visitors.count(visitor => visitor.doing == :queuing)
  claim Int(result) == [1, 3, 5, 8].count(least => waiting >= least)

  line_length(@visitors.count(visitor => visitor.doing == :queuing))
}
