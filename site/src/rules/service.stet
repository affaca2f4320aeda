// One customer's turn at the counter: change, a scoop, some teasing, and at last the cone.
import ./kit { Kit }
import ./plan { TrickCount, most_tricks }
import ./tricks { Trick }

const change_ticks = 8
const handover_ticks = 5
const longest_act = 20

// No turn lasts longer than this, since there are just three acts besides the tricks.
pub const longest_turn = (most_tricks + 3) * longest_act

pub type Act = counting_change | scooping | teasing(Trick) | handing_over

// What a tick of work comes to. Halfway through a trick is the moment that people react to.
pub type Beat = busy | snatched(Trick) | handed_over

pub data Service { act: Act, ticks: Int, elapsed: Int = 0, tricks_begun: TrickCount = 0 }
  where 0 <= elapsed < ticks <= longest_act

pub fn Service.new(has_prepaid: Bool, kit: Kit) -> Service {
  if has_prepaid {
    Service { act: :scooping, ticks: kit.scooping_ticks() }
  } else {
    Service { act: :counting_change, ticks: change_ticks }
  }
}

// The most ticks that can pass before the cone is handed over.
pub spec fn Service.work_left(self) -> Int {
  claim 0 < result <= longest_turn

  tricks_left = most_tricks - @tricks_begun
  acts_left = match @act {
    :counting_change => tricks_left + 2
    :scooping | :teasing(_) => tricks_left + 1
    :handing_over => 0
  }

  acts_left * longest_act + @ticks - @elapsed
}

// The trick that the next tick of work takes to its halfway point.
pub spec fn Service.trick_due(self) -> Trick? {
  if @act is :teasing(trick) and @elapsed + 1 == @ticks / 2 { trick } else { none }
}

// Works for one tick. The vendor looks at the line after each trick, so `wanted` can change midway.
pub fn Service.advance(edit self, kit: Kit, wanted: TrickCount, next_trick: Trick) -> Beat {
  // However the plan and the line change, the teasing can't go on forever.
  claim result == :handed_over or @work_left() < (old self).work_left()
  claim @tricks_begun <= max(old @tricks_begun, wanted)

  // An act runs its course a tick at a time, so a trick comes off just once.
  claim every trick: Trick {
    (result == :snatched(trick)) == ((old self).trick_due() == trick)
  }

  claim if old @elapsed + 1 < old @ticks {
    @act == old @act and @ticks == old @ticks and @elapsed == old @elapsed + 1
  }

  if @elapsed + 1 < @ticks {
    @elapsed += 1
    if @act is :teasing(trick) and @elapsed == @ticks / 2 { return :snatched(trick) }
    return :busy
  }

  tricks_begun = @tricks_begun
  self = match @act {
    :handing_over => return :handed_over
    :counting_change => Service { act: :scooping, ticks: kit.scooping_ticks(), tricks_begun }
    _ if tricks_begun >= wanted => Service {
      act: :handing_over,
      ticks: handover_ticks,
      tricks_begun,
    }
    else => Service {
      act: :teasing(next_trick),
      ticks: next_trick.ticks,
      tricks_begun: tricks_begun + 1,
    }
  }

  :busy
}
