// The game's rules for one tick, which `Day.advance` claims to keep. None of this is run.
part of day

// The trick that this visitor sees, if `shown` comes off in front of this crowd.
spec fn seen_by(visitor: Visitor, shown: Trick?, kit: Kit, crowd: [Body]) -> Trick? {
  has_clear_view = sight_of(body_of(visitor, kit), kit.paddle, crowd) == :clear
  if visitor.is_looking() and has_clear_view { shown } else { none }
}

spec fn is_worth_a_stop(seen: Trick?, visitor: Visitor) -> Bool {
  seen is some(trick) and visitor.memory.impression(trick) >= visitor.person.fussiness
}

spec fn work_for(visitors: [Visitor]) -> Int {
  claim result >= 0

  visitors.sum(visitor => visitor.work_left())
}

// Those who are dismissed have lost their place.
spec fn nobody_jumps_the_line(now: [Visitor], earlier: [Visitor], unwanted: [Int]) -> Bool {
  every id, visitor in earlier {
    if visitor.doing is not :at_counter(_) and now[id].doing is :at_counter(_) {
      visitor.doing == :queuing and every other_id, other in earlier {
        if other.doing == :queuing and not is_dismissed(other_id, other, unwanted) {
          other.waited <= visitor.waited
        }
      }
    }
  }
}

// Someone in line stays if they've paid, or still have time and patience. Otherwise they leave.
spec fn stays_or_gives_up(now: Visitor, earlier: Visitor, tick: Int, kit: Kit) -> Bool {
  has_time = tick < closing_tick and earlier.waited < earlier.person.patience(kit)
  earlier.doing != :queuing
    or now.doing == if now.payments == 1 or has_time { :queuing } else { :leaving }
}

// The player wants them gone, and they're waiting in line and haven't paid.
spec fn is_dismissed(id: Int, visitor: Visitor, unwanted: [Int]) -> Bool {
  unwanted.has(id) and visitor.doing == :queuing and visitor.payments == 0
}

spec fn nobody_paid(now: [Visitor], earlier: [Visitor]) -> Bool {
  every id, visitor in earlier { now[id].payments == visitor.payments }
}

spec fn everyone_dealt_at(board: Price, now: [Visitor], earlier: [Visitor]) -> Bool {
  every id, visitor in earlier { now[id].has_dealt_at(board, visitor) }
}
