// The game's rules for one tick, in the order that `Day.advance` claims them. None of this is run.
// `earlier` is everyone as the tick began, `now` is everyone as it ended, and `shown` is the trick
// that came off in it, if one did.
part of day

spec fn nobody_is_swapped(now: [Visitor], earlier: [Visitor]) -> Bool {
  every id, visitor in earlier { identical(now[id].person, visitor.person) }
}

// A trick comes off only if it's being played on a customer who has paid and is at the counter.
spec fn is_played_on_a_paid_customer(shown: Trick?, earlier: [Visitor]) -> Bool {
  trick = shown else return true
  any visitor in earlier { visitor.is_teased_with(trick) and visitor.is_owed_a_cone() }
}

spec fn comes_off_halfway(shown: Trick?, earlier: [Visitor]) -> Bool {
  every visitor in earlier {
    if visitor.doing is :at_counter(service) { shown == service.trick_due() }
  }
}

// The trick that this visitor sees, if `shown` comes off in front of this crowd.
spec fn seen_by(visitor: Visitor, shown: Trick?, kit: Kit, crowd: [Body]) -> Trick? {
  has_clear_view = sight_of(body_of(visitor, kit), kit.paddle, crowd) == :clear
  if visitor.is_looking() and has_clear_view { shown } else { none }
}

// Everyone with a clear view sees the trick, and sees it once. Nobody else sees anything, and
// nobody forgets anything. Someone who's sent away has turned to leave by then.
spec fn just_those_in_view_see(
  shown: Trick?,
  now: [Visitor],
  earlier: [Visitor],
  kit: Kit,
  crowd: [Body],
  to_send_away: [Int],
) -> Bool {
  every id, visitor in earlier {
    if is_being_sent_away(id, visitor, to_send_away) {
      now[id].has_seen_only(none, visitor)
    } else {
      now[id].has_seen_only(seen_by(visitor, shown, kit, crowd), visitor)
    }
  }
}

spec fn passersby_stop_only_for(
  shown: Trick?,
  now: [Visitor],
  earlier: [Visitor],
  kit: Kit,
  crowd: [Body],
) -> Bool {
  every id, visitor in earlier {
    if visitor.is_passing_by() and not now[id].is_passing_by() {
      shown is not none and sight_of(body_of(visitor, kit), kit.paddle, crowd) == :clear
    }
  }
}

// A stroller stops just when what they see is new enough, and good enough, for them.
spec fn impressed_strollers_stop_for(
  shown: Trick?,
  now: [Visitor],
  earlier: [Visitor],
  kit: Kit,
  crowd: [Body],
) -> Bool {
  every id, visitor in earlier {
    if visitor.doing == :strolling {
      (now[id].doing is :watching(_))
        == is_worth_a_stop(seen_by(visitor, shown, kit, crowd), visitor)
    }
  }
}

spec fn is_worth_a_stop(seen: Trick?, visitor: Visitor) -> Bool {
  seen is some(trick) and visitor.memory.impression(trick) >= visitor.person.fussiness
}

// A stroller who isn't stopped by a trick really does walk on.
spec fn other_strollers_walk_on(now: [Visitor], earlier: [Visitor]) -> Bool {
  every id, visitor in earlier {
    if visitor.doing == :strolling {
      now[id].doing is :watching(_) or now[id].has_walked_on(visitor)
    }
  }
}

// Nobody steps up ahead of someone who has waited longer, unless that person is being sent away.
spec fn nobody_jumps_the_line(now: [Visitor], earlier: [Visitor], to_send_away: [Int]) -> Bool {
  every id, visitor in earlier {
    if visitor.doing is not :at_counter(_) and now[id].doing is :at_counter(_) {
      visitor.doing == :queuing and every other_id, other in earlier {
        if other.doing == :queuing and not is_being_sent_away(other_id, other, to_send_away) {
          other.waited <= visitor.waited
        }
      }
    }
  }
}

// All who stay in line have waited a tick more.
spec fn the_line_keeps_its_order(now: [Visitor], earlier: [Visitor]) -> Bool {
  every id, visitor in earlier {
    if visitor.doing == :queuing and now[id].doing == :queuing {
      now[id].waited == visitor.waited + 1
    }
  }
}

// Apart from those who are sent away or served, nobody leaves the line too soon or stays too long.
spec fn people_wait_as_long_as_they_can(
  now: [Visitor],
  earlier: [Visitor],
  tick: Int,
  kit: Kit,
  to_send_away: [Int],
) -> Bool {
  every id, visitor in earlier {
    is_being_sent_away(id, visitor, to_send_away)
      or now[id].doing is :at_counter(_)
      or stays_or_gives_up(now[id], visitor, tick, kit)
  }
}

// Someone in line stays if they've paid, or still have time and patience. Otherwise they leave.
spec fn stays_or_gives_up(now: Visitor, earlier: Visitor, tick: Int, kit: Kit) -> Bool {
  has_time = tick < closing_tick and earlier.waited < earlier.person.patience(kit)
  earlier.doing != :queuing
    or now.doing == if now.payments == 1 or has_time { :queuing } else { :leaving }
}

// The player wants them gone, and they're waiting in line and haven't paid.
spec fn is_being_sent_away(id: Int, visitor: Visitor, to_send_away: [Int]) -> Bool {
  to_send_away.has(id) and visitor.doing == :queuing and visitor.payments == 0
}

// They go before they can pay or be served.
spec fn just_those_picked_are_sent_away(
  now: [Visitor],
  earlier: [Visitor],
  to_send_away: [Int],
) -> Bool {
  every id, visitor in earlier {
    (now[id].outcome == :sent_away)
      == (visitor.outcome == :sent_away or is_being_sent_away(id, visitor, to_send_away))
  }
}

spec fn nobody_who_paid_is_put_out(now: [Visitor], earlier: [Visitor]) -> Bool {
  every id, visitor in earlier {
    if visitor.doing == :queuing and visitor.paid > 0 { now[id].doing is :queuing | :at_counter(_) }
  }
}

spec fn nobody_paid(now: [Visitor], earlier: [Visitor]) -> Bool {
  every id, visitor in earlier { now[id].payments == visitor.payments }
}

spec fn everyone_dealt_at(board: Price, now: [Visitor], earlier: [Visitor]) -> Bool {
  every id, visitor in earlier { now[id].has_dealt_at(board, visitor) }
}

// The most ticks that the vendor could still have to spend on them all.
spec fn work_for(visitors: [Visitor]) -> Int {
  claim result >= 0

  visitors.sum(visitor => visitor.work_left())
}
