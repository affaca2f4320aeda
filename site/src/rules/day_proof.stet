// What the steps of a tick tell each other, so that `Day.advance` can be proved. These aren't rules
// of the game, so change them as freely as the steps.
part of day

// The same people are there, no payment has been forgotten, and no work has been undone.
spec fn follows(now: [Visitor], earlier: [Visitor]) -> Bool {
  now.size == earlier.size and work_for(now) <= work_for(earlier) and every id in 0..now.size {
    now[id].payments >= earlier[id].payments
      and now[id].work_left() <= earlier[id].work_left()
      and identical(now[id].person, earlier[id].person)
  }
}

proof fn less_for_one_is_less_in_all(now: [Visitor], earlier: [Visitor]) {
  require follows(now, earlier)

  claim every id in 0..now.size {
    if now[id].work_left() < earlier[id].work_left() { work_for(now) < work_for(earlier) }
  }
}

spec fn is_headed_by_longest_wait(line: [Int], visitors: [Visitor]) -> Bool {
  head = line.first() else return true
  0 <= head < visitors.size and every visitor in visitors {
    if visitor.doing is :queuing { visitor.waited <= visitors[head].waited }
  }
}

spec fn Day.has_someone_to_send_home(self) -> Bool {
  not @is_open()
    and any visitor in @visitors { visitor.doing == :queuing and visitor.payments == 0 }
}

spec fn nobody_saw_anything(now: [Visitor], earlier: [Visitor]) -> Bool {
  every id, visitor in earlier { now[id].has_seen_only(none, visitor) }
}

spec fn nobody_was_sent_away(now: [Visitor], earlier: [Visitor]) -> Bool {
  every id, visitor in earlier {
    (now[id].outcome == :sent_away) == (visitor.outcome == :sent_away)
  }
}

spec fn only_the_picked_change(now: [Visitor], earlier: [Visitor], to_send_away: [Int]) -> Bool {
  every id, visitor in earlier {
    if is_being_sent_away(id, visitor, to_send_away) {
      now[id].doing == :leaving
        and now[id].outcome == :sent_away
        and now[id].agreed == visitor.agreed
    } else {
      identical(now[id], visitor)
    }
  }
}

spec fn leaves_passersby_alone(now: [Visitor], earlier: [Visitor]) -> Bool {
  every id, visitor in earlier {
    if visitor.is_passing_by() or visitor.doing == :strolling { identical(now[id], visitor) }
  }
}

spec fn leaves_views_alone(now: [Visitor], earlier: [Visitor], kit: Kit) -> Bool {
  every id, visitor in earlier {
    now[id].is_looking() == visitor.is_looking() and body_of(now[id], kit) == body_of(visitor, kit)
  }
}

spec fn leaves_counter_alone(now: [Visitor], earlier: [Visitor]) -> Bool {
  every id, visitor in earlier {
    (now[id].doing is :at_counter(_)) == (visitor.doing is :at_counter(_))
  }
}

spec fn leaves_places_alone(now: [Visitor], earlier: [Visitor]) -> Bool {
  every id, visitor in earlier {
    now[id].doing == visitor.doing and now[id].waited == visitor.waited
  }
}

spec fn leaves_prices_alone(now: [Visitor], earlier: [Visitor]) -> Bool {
  every id, visitor in earlier {
    now[id].agreed == visitor.agreed and now[id].paid == visitor.paid
  }
}

spec fn leaves_the_line_alone(now: [Visitor], earlier: [Visitor]) -> Bool {
  every id, visitor in earlier {
    if visitor.doing == :queuing {
      now[id].doing == :queuing and now[id].waited == visitor.waited
    }
  }
}

// Only someone who steps up to the counter is changed.
spec fn leaves_the_rest_of_the_line_alone(now: [Visitor], earlier: [Visitor]) -> Bool {
  every id, visitor in earlier {
    if visitor.doing == :queuing {
      now[id].doing is :at_counter(_) or identical(now[id], visitor)
    }
  }
}

spec fn the_line_waits_a_tick(now: [Visitor], earlier: [Visitor]) -> Bool {
  every id, visitor in earlier {
    if visitor.doing == :queuing { now[id].waited == visitor.waited + 1 }
  }
}

spec fn the_same_people_are_passing_by(now: [Visitor], earlier: [Visitor]) -> Bool {
  every id, visitor in earlier { now[id].is_passing_by() == visitor.is_passing_by() }
}

spec fn strollers_go_on_or_stop_at(tick: Int, now: [Visitor], earlier: [Visitor]) -> Bool {
  every id, visitor in earlier {
    if visitor.doing == :strolling {
      now[id].doing == :strolling or now[id].has_just_stopped(tick)
    }
  }
}

spec fn those_who_just_stopped_stay(tick: Int, now: [Visitor], earlier: [Visitor]) -> Bool {
  every id, visitor in earlier {
    if visitor.has_just_stopped(tick) { now[id].doing is :watching(_) }
  }
}

spec fn every_stroller_walks_on(now: [Visitor], earlier: [Visitor]) -> Bool {
  every id, visitor in earlier {
    if visitor.doing == :strolling {
      now[id].doing is :strolling | :gone and now[id].has_walked_on(visitor)
    }
  }
}
