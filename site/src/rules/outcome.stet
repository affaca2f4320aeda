// How a visit can end, and what can happen along the way.
import ./plan { Price }
import ./tricks { Trick }

// Those who walked away are the watchers who went for a cone and didn't get one.
pub table Fate | title: Str {
  bought       | "Bought"
  watched      | "Watched"
  walked_away  | "Walked away"
  passed       | "Passed by"
}

pub table Outcome | fate: Fate   | reason: Str {
  delighted       | :bought      | "Got their cone in good time"
  kept_waiting    | :bought      | "Waited too long to tip"
  drifted_off     | :watched     | "Drifted off between tricks"
  bored           | :watched     | "Tired of the repeats"
  crowded_out     | :watched     | "Lost their view"
  too_dear        | :watched     | "Found it too dear"
  balked          | :walked_away | "Found the line full"
  gave_up         | :walked_away | "Lost patience in line"
  shut_out        | :walked_away | "Too late, the stall closed"
  sent_away       | :walked_away | "You sent them away"
  missed          | :passed      | "No trick within sight"
  hidden          | :passed      | "Couldn't see past the crowd"
  stale           | :passed      | "Had seen it before"
  unimpressed     | :passed      | "Wanted a better trick"
}

pub type Happening =
  | saw(trick: Trick, impression: Int)
  | was_blocked(Trick)
  | stopped
  | was_tempted(agreed: Price)
  | joined_line(ahead: Int)
  | paid(Price)
  | got_cone(tip: Int)
  | left(Outcome)

pub data Event { tick: Int, what: Happening }

pub spec fn Event.is_sighting_of(self, trick: Trick) -> Bool {
  @what is :saw(seen, _) and seen == trick
}

pub spec fn Event.impression(self) -> Int {
  if @what is :saw(_, impression) { impression } else { 0 }
}
