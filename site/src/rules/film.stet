// A day, with a frame for each tick so far. The live view and the replay both draw these frames,
// so the replay can't differ from what happened.
import ./day { Day, is_seated }
import ./outcome { Event }
import ./plan { LineLength, Plan, Price, usual_price }
import ./service { Service }
import ./sight { Body, Spot }
import ./visitor { Doing }

// One visitor during one tick, in which they go from `from` to `to`.
pub data Figure {
  id: Int,
  looks: Size,
  from: Spot,
  to: Spot,
  doing: Doing = :strolling,
  is_child: Bool = false,
  is_seated: Bool = false,
  is_owed_a_cone: Bool = false,
  has_cone: Bool = false,
  // This falls from 1 to 0 as they wait.
  patience: F64 = 1.0,
  latest: Event? = none,
}

pub data Frame {
  tick: Int = 0,
  // The row of the plan that was in force, and its price.
  row: LineLength = :empty,
  price: Price = usual_price,
  figures: List<Figure> = [],
  crowd: List<Body> = [],
  service: Service? = none,
  waiting: Size = 0,
  sold: Int = 0,
  takings: Int = 0,
}

// The numbers of those whom the player sent away, by the frame in which they turn to leave.
pub type SentAwayByFrame = Map<Int, List<Int>>

pub type Film {
  pub readonly day: Day,
  pub readonly frames: List<Frame>,
  // The plan that was in force for each frame.
  pub readonly plans: List<Plan>,
  pub readonly sent_away: SentAwayByFrame,
  pub readonly start: ProofOnly<Day>,
}
  claim @frames.size > 0 and @plans.size == @frames.size
  // Nothing but how the day started, those plans and who was sent away decides how it stands.
  claim identical(after_ticks(@start, @plans, @sent_away), some(@day))
  // No tick is skipped or filmed twice, and the film ends on the day as it now stands.
  claim every at, frame in @frames { frame.tick == @day.tick - @frames.size + at }
  claim shows(@frames[@frames.size - 1], @day)

spec fn shows(frame: Frame, day: Day) -> Bool {
  frame.sold == day.visitors.sum(visitor => visitor.cones)
    and frame.takings == day.visitors.sum(visitor => visitor.paid + visitor.tip)
    and frame.waiting == day.visitors.count(visitor => visitor.doing == :queuing)
    and frame.crowd.size == day.visitors.count(visitor => visitor.doing is :watching(_))
    and frame.figures.size == day.visitors.count(visitor => visitor.doing is not :expected | :gone)
}

fn sent_away_in(frame: Int, sent_away: SentAwayByFrame) -> [Int] {
  if sent_away.get(frame) is some(ids) { ids } else { [] }
}

// To a proof, these two are none if a tick panics.
fn after_tick(take day: Day, plan: Plan, to_send_away: [Int]) -> Day? {
  day.advance(plan, to_send_away: to_send_away)
  day
}

spec fn after_ticks(start: Day, plans: [Plan], sent_away: SentAwayByFrame) -> Day? {
  last = plans.last() else return start
  earlier = try after_ticks(start, plans[..plans.size - 1], sent_away)
  after_tick(earlier, last, sent_away_in(plans.size - 1, sent_away))
}

// This is why a press can be noted ahead of its frame, and leave the film true to its past.
proof fn sending_away_later_doesnt_matter(
  start: Day,
  plans: [Plan],
  now: SentAwayByFrame,
  earlier: SentAwayByFrame,
) {
  require every at in 0..plans.size { identical(now.get(at), earlier.get(at)) }

  claim identical(after_ticks(start, plans, now), after_ticks(start, plans, earlier))

  if plans.size > 0 {
    sending_away_later_doesnt_matter(start, plans[..plans.size - 1], now, earlier)
  }
}

pub fn Film.new(take day: Day, plan: Plan, take sent_away: SentAwayByFrame = Map()) -> Film {
  spec start = day
  first = shoot(edit day, plan, sent_away_in(0, sent_away))
  Film { day, frames: [first], plans: [plan], sent_away, start: proof_only(start) }
}

// Films a day again, with the plans of its first film and the same people sent away.
pub fn Film.reshoot(day: Day, plans: [Plan], sent_away: SentAwayByFrame) -> Film {
  require plans.size > 0

  claim identical(result.start, day) and result.plans == plans
  claim identical(result.sent_away, sent_away)

  // It comes to the very day that was played.
  claim every original: Film {
    if identical(original.start, day)
        and original.plans == plans
        and identical(original.sent_away, sent_away) {
      identical(result.day, original.day)
    }
  }

  var film = Film(day, plans[0], sent_away: sent_away)
  for at in 1..plans.size {
    invariant identical(film.start, day) and film.plans == plans[..at]

    film.roll(plans[at])
  }

  film
}

fn Film.roll(edit self, plan: Plan) {
  @frames.push(shoot(edit @day, plan, sent_away_in(@plans.size, @sent_away)))
  @plans.push(plan)
}

// Plays the day on until it has a frame for `tick`, or is over.
pub fn Film.roll_to(edit self, tick: Int, plan: Plan) {
  claim tick < @frames.size or @day.is_over()
  claim every at, frame in old @frames { identical(@frames[at], frame) }

  while @frames.size <= tick and not @day.is_over() { @roll(plan) }
}

// Whether they'll turn to leave in the next frame.
pub fn Film.is_being_sent_away(self, id: Int) -> Bool {
  sent_away_in(@plans.size, @sent_away).has(id)
}

pub fn Film.send_away(edit self, id: Int) {
  // It adds just this person, if they're in line and haven't paid, and changes nothing that's past.
  spec is_waiting = old @day.visitors[id].doing == :queuing and old @day.visitors[id].payments == 0
  claim every other: Int {
    @is_being_sent_away(other)
      == ((old self).is_being_sent_away(other) or (other == id and is_waiting))
  }

  claim identical(self, Film { ..old self, sent_away: @sent_away })

  if not @day.visitors[id].can_be_sent_away() or @is_being_sent_away(id) { return }
  spec earlier = @sent_away
  @sent_away.get_or_insert(@plans.size, []).push(id)
  proof sending_away_later_doesnt_matter(@start, @plans, @sent_away, earlier)
}

pub fn Film.last_tick(self) -> Int { @frames.size - 1 }

pub fn Film.frame_at(self, time: F64) -> read Frame {
  @frames[time.floor().to_int_clamped(0, @last_tick())]
}

fn shoot(edit day: Day, plan: Plan, to_send_away: [Int]) -> Frame {
  claim result.tick == old day.tick and day.tick == result.tick + 1 and shows(result, day)
  claim identical(after_tick(old day, plan, to_send_away), some(day))

  // Nobody pays more than the frame's board shows, and nothing that was paid before changes.
  claim result.price == plan.prices[Int(old day.row())]
  claim every id, earlier in old day.visitors {
    if earlier.payments == 0 {
      day.visitors[id].paid <= result.price
    } else {
      day.visitors[id].paid == earlier.paid
    }
  }

  row = day.row()
  var frame = Frame { tick: day.tick, row, price: plan.price_for(row) }
  starts = day.visitors.map(visitor => visitor.at)
  day.advance(plan, to_send_away: to_send_away)
  frame.crowd = day.crowd()
  for id, visitor in day.visitors {
    frame.sold += visitor.cones
    frame.takings += visitor.spent()
    if visitor.doing == :queuing { frame.waiting += 1 }
    if visitor.doing is :at_counter(service) { frame.service = service }
    if visitor.is_present() { frame.figures.push(figure_of(day, id, starts[id])) }
  }

  // They're drawn from the back to the front.
  frame.figures.sort_by(figure => figure.to.y)
  frame
}

fn figure_of(day: Day, id: Int, from: Spot) -> Figure {
  visitor = day.visitors[id]
  Figure {
    id,
    looks: visitor.person.looks,
    from,
    to: visitor.at,
    doing: visitor.doing,
    is_child: visitor.person.is_child,
    is_seated: is_seated(visitor, day.kit),
    is_owed_a_cone: visitor.is_owed_a_cone(),
    has_cone: visitor.cones > 0,
    patience: max(0.0, 1.0 - F64(visitor.waited) / F64(visitor.person.patience(day.kit))),
    latest: visitor.story.last(),
  }
}
