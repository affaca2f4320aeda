// One suggestion for tomorrow, about whatever cost the most today.
import ./rules/day { Day, ticks_per_hour }
import ./rules/kit { Helper, Kit }
import ./rules/plan { LineLength, Plan, highest_price, most_tricks, usual_price }
import ./rules/sight { Paddle }
import ./rules/tricks { Trick }
import ./rules/visitor { Visitor }

// The player gets the first of these that the day calls for, and that they can follow.
pub table Advice | text: Str {
  hurry          | "The line cost you sales and tips. Tease less when people are waiting, though a buyer needs one trick to tip."
  charge_less    | "Your prices left the stall idle. Charge less when the line is short."
  charge_more    | "Many found the line full. A crowd this keen would pay more."
  hire           | "You're serving quickly, and the line still outgrew you. A scooper, a cashier or a tea seller would help."
  tease_more     | "Hardly anyone saw a trick. Tease for longer when nobody is waiting, since that's your only advertising."
  be_seen        | "Many people never got a good look at a trick. A longer paddle shows farther and over more heads."
  learn_tricks   | "Many people saw the act and weren't won over. The more tricks you know, the longer it stays fresh."
  fine_tune      | "Your act is as good as it gets. See whether one trick more, or one fewer, brings in more."
}

// A threshold such as 3 for every 2, which is kept as whole numbers so that a tie is exact.
data Ratio { count: Int, per: Int }

// The line is slow above this many who were annoyed by it, for each buyer who was delighted.
const annoyed_per_delighted = Ratio { count: 1, per: 2 }

// The teasing is long above this many tricks for each cone.
const tricks_per_cone = Ratio { count: 3, per: 2 }

// Hardly anyone saw a trick if more than this share of the visitors had none within sight.
const missed_per_visitor = Ratio { count: 2, per: 3 }

const many_found_it_too_dear = 5
const many_found_the_line_full = 10
const tolerable_idle_ticks = 2 * ticks_per_hour

fn is_called_for(advice: Advice, day: Day) -> Bool {
  match advice {
    :hurry => was_line_slow(day) and was_teasing_long(day)
    :charge_less =>
      day.count_of(:too_dear) >= many_found_it_too_dear and day.idle_ticks > tolerable_idle_ticks
    :charge_more => day.count_of(:balked) >= many_found_the_line_full
    :hire => was_line_slow(day)
    :tease_more => did_most_miss_the_act(day)
    :be_seen => was_view_the_bigger_loss(day) or knows_every_trick(day.kit)
    :learn_tricks | :fine_tune => true
  }
}

// Whether there's a slider left to move, or something left to buy, whatever it costs.
fn can_follow(advice: Advice, kit: Kit, plan: Plan) -> Bool {
  match advice {
    :hurry => LineLength.all.any(length => length != :empty and plan.tricks_for(length) > 0)
    :charge_less => LineLength.all.any(length => plan.price_for(length) > usual_price)
    :charge_more => LineLength.all.any(length => plan.price_for(length) < highest_price)
    :hire => [Helper.scooper, :cashier, :tea_seller].any(helper => not kit.employs(helper))
    :tease_more => plan.tricks_for(:empty) < most_tricks
    :be_seen => kit.paddle != :mast
    :learn_tricks => not knows_every_trick(kit)
    :fine_tune => true
  }
}

fn advice_for(day: Day, plan: Plan) -> Advice {
  // Whatever is suggested, there's room left to do it.
  claim has_room_for(result, day, plan)

  Advice.all.first_where(advice => can_follow(advice, day.kit, plan) and is_called_for(advice, day))
    else panic("the last piece of advice suits any day")
}

// The advice goes by the plan at closing, though another tab may have changed it since.
pub fn evening_advice(day: Day, at_closing: Plan, now: Plan) -> Advice {
  // It stays as it was given for as long as it can be followed.
  claim has_room_for(result, day, now)
  claim if has_room_for(advice_for(day, at_closing), day, now) {
    result == advice_for(day, at_closing)
  }

  // It never blames a line that wasn't there.
  claim if had_no_line(day) { result is not :hurry | :hire | :charge_more }

  given = advice_for(day, at_closing)
  if can_follow(given, day.kit, now) { given } else { advice_for(day, now) }
}

fn was_line_slow(day: Day) -> Bool {
  annoyed = day.visitors.count(is_annoyed_by_line)
  annoyed_per_delighted.is_exceeded_by(annoyed, day.count_of(:delighted))
}

// Someone who stepped straight up can run out of patience too, but only by being teased.
fn is_annoyed_by_line(visitor: Visitor) -> Bool {
  had_to_queue = visitor.story.any(event => event.what is :joined_line(ahead) and ahead > 0)
  visitor.outcome == :balked or (had_to_queue and visitor.outcome is :gave_up | :kept_waiting)
}

fn was_teasing_long(day: Day) -> Bool {
  cones = day.count_of(:delighted) + day.count_of(:kept_waiting)
  tricks_per_cone.is_exceeded_by(day.tricks_performed, cones)
}

fn did_most_miss_the_act(day: Day) -> Bool {
  // Those who were sent away were the player's own choice, so they weigh on neither side.
  counted = day.visitors.size - day.count_of(:sent_away)
  missed_per_visitor.is_exceeded_by(day.count_of(:missed), counted)
}

fn was_view_the_bigger_loss(day: Day) -> Bool {
  without_a_view = day.count_of(:missed) + day.count_of(:hidden) + day.count_of(:crowded_out)
  unmoved = day.count_of(:stale) + day.count_of(:unimpressed) + day.count_of(:bored)
  without_a_view > unmoved
}

fn knows_every_trick(kit: Kit) -> Bool { Trick.all.all(trick => kit.tricks.has(trick)) }

fn Ratio.is_exceeded_by(self, count: Int, per: Int) -> Bool { count * @per > @count * per }

// This says what `can_follow` does in words of its own, so that the claims check that.
spec fn has_room_for(advice: Advice, day: Day, plan: Plan) -> Bool {
  match advice {
    :tease_more => plan.tricks_for(:empty) < most_tricks
    :hurry => any length: LineLength { length != :empty and plan.tricks_for(length) > 0 }
    :charge_less => any length: LineLength { plan.price_for(length) > 10 }
    :charge_more => any length: LineLength { plan.price_for(length) < 30 }
    :hire => any helper: Helper { helper != :usher and not day.kit.employs(helper) }
    :be_seen => any paddle: Paddle { paddle.reach > day.kit.paddle.reach }
    :learn_tricks => any trick: Trick { not day.kit.tricks.has(trick) }
    :fine_tune => true
  }
}

// Nobody found the line full, and everyone who joined it stepped straight up.
spec fn had_no_line(day: Day) -> Bool {
  every visitor in day.visitors {
    visitor.outcome != :balked and every event in visitor.story {
      if event.what is :joined_line(ahead) { ahead == 0 }
    }
  }
}
