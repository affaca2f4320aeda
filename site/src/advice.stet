// One suggestion for tomorrow, about whatever cost the most today.
import ./rules/day { Day, ticks_per_hour }
import ./rules/kit { Helper }
import ./rules/plan { LineLength, Plan, highest_price, most_tricks, usual_price }
import ./rules/sight { Paddle }
import ./rules/tricks { Trick }
import ./rules/visitor { Visitor }

pub table Advice | text: Str {
  tease_more     | "Hardly anyone saw a trick. Tease for longer when nobody is waiting, since that's your only advertising."
  hurry          | "The line cost you sales and tips. Tease less when people are waiting, though a buyer needs one trick to tip."
  charge_less    | "Your prices left the stall idle. Charge less when the line is short."
  charge_more    | "Many found the line full. A crowd this keen would pay more."
  hire           | "You're serving quickly, and the line still outgrew you. A scooper, a cashier or a tea seller would help."
  be_seen        | "Many people never got a good look at a trick. A longer paddle shows farther and over more heads."
  learn_tricks   | "Many people saw the act and weren't won over. The more tricks you know, the longer it stays fresh."
  fine_tune      | "Your act is as good as it gets. See whether one trick more, or one fewer, brings in more."
}

spec fn has_room_for(advice: Advice, day: Day, plan: Plan) -> Bool {
  match advice {
    :tease_more => plan.tricks_for(:empty) < most_tricks
    :hurry => any length: LineLength { length != :empty and plan.tricks_for(length) > 0 }
    :charge_less => any length: LineLength { plan.price_for(length) > 10 }
    :charge_more => any length: LineLength { plan.price_for(length) < 30 }
    :hire => any helper: Helper { helper != :usher and not day.kit.employs(helper) }
    :be_seen => any paddle: Paddle { paddle.reach > day.kit.paddle.reach }
    :learn_tricks => any trick: Trick { not day.kit.tricks.has(trick) }
    :fine_tune => true
  }
}

// Nobody found the line full, and everyone who joined it stepped straight up.
spec fn had_no_line(day: Day) -> Bool {
  every visitor in day.visitors {
    visitor.outcome != :balked and every event in visitor.story {
      if event.what is :joined_line(ahead) { ahead == 0 }
    }
  }
}

// The advice goes by the plan at closing, though another tab may have changed it since.
pub fn evening_advice(day: Day, at_closing: Plan, now: Plan) -> Advice {
  // It stays as it was given for as long as it can be followed.
  claim has_room_for(result, day, now)
  claim if has_room_for(advice_for(day, at_closing), day, now) {
    result == advice_for(day, at_closing)
  }

  // It never blames a line that wasn't there.
  claim if had_no_line(day) { result is not :hurry | :hire | :charge_more }

  given = advice_for(day, at_closing)
  is_used_up = (given == :tease_more and not can_tease_more(now))
    or (given == :hurry and not teases_with_a_line(now))
    or (given == :charge_less and not can_charge_less(now))
    or (given == :charge_more and not can_charge_more(now))
  if is_used_up { advice_for(day, now) } else { given }
}

fn can_tease_more(plan: Plan) -> Bool { plan.tricks_for(:empty) < most_tricks }

fn teases_with_a_line(plan: Plan) -> Bool {
  LineLength.all.any(length => length != :empty and plan.tricks_for(length) > 0)
}

fn can_charge_less(plan: Plan) -> Bool {
  LineLength.all.any(length => plan.price_for(length) > usual_price)
}

fn can_charge_more(plan: Plan) -> Bool {
  LineLength.all.any(length => plan.price_for(length) < highest_price)
}

// Someone who stepped straight up can run out of patience too, but only by being teased.
fn is_annoyed_by_line(visitor: Visitor) -> Bool {
  had_to_queue = visitor.story.any(event => event.what is :joined_line(ahead) and ahead > 0)
  visitor.outcome == :balked or (had_to_queue and visitor.outcome is :gave_up | :kept_waiting)
}

fn advice_for(day: Day, plan: Plan) -> Advice {
  // Whatever is suggested, there's room left to do it.
  claim has_room_for(result, day, plan)

  unseen = day.count_of(:missed) + day.count_of(:hidden) + day.count_of(:crowded_out)
  unmoved = day.count_of(:stale) + day.count_of(:unimpressed) + day.count_of(:bored)
  annoyed = day.visitors.count(is_annoyed_by_line)

  sold = day.count_of(:delighted) + day.count_of(:kept_waiting)
  was_slow = 2 * annoyed > day.count_of(:delighted)
  if was_slow and teases_with_a_line(plan) and 2 * day.tricks_performed > 3 * sold { return :hurry }

  was_idle = day.idle_ticks > 2 * ticks_per_hour
  if can_charge_less(plan) and day.count_of(:too_dear) >= 5 and was_idle { return :charge_less }
  if can_charge_more(plan) and day.count_of(:balked) >= 10 { return :charge_more }

  is_staffed = [Helper.scooper, :cashier, :tea_seller].all(helper => day.kit.employs(helper))
  if was_slow and not is_staffed { return :hire }

  // Those who were sent away were the player's own choice, so they weigh on neither side.
  counted = day.visitors.size - day.count_of(:sent_away)
  if can_tease_more(plan) and 3 * day.count_of(:missed) > 2 * counted { return :tease_more }

  knows_every_trick = Trick.all.all(trick => day.kit.tricks.has(trick))
  if day.kit.paddle != :mast and (unseen > unmoved or knows_every_trick) { return :be_seen }
  if knows_every_trick { :fine_tune } else { :learn_tricks }
}
