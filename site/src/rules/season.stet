// All that lasts from one day to the next.
import json { Json }
import ./calendar { Occasion }
import ./day { Day }
import ./kit { Kit }
import ./shop { Item }
import ./tally { Tally }
import ./town
import ./tricks { Memory }

pub table Rank | title: Str                | takings: Int {
  apprentice   | "Apprentice"              | 0
  joker        | "Seafront Joker"          | 2500
  showman      | "Showman"                 | 4500
  master       | "Master of the Paddle"    | 7000
  legend       | "Legend of the Promenade" | 10_000
  sultan       | "Sultan of the Shore"     | 14_000
}

pub type Season {
  pub readonly seed: Int,
  pub readonly kit: Kit = Kit {},
  pub readonly spent: Int = 0,
  // There's a tally for each day that has been played.
  pub readonly ledger: List<Tally> = [],
  memories: List<Memory>,
}
  claim 0 <= @spent <= @ledger.sum(tally => tally.takings)
  claim @memories.size == town.local_count and @ledger.size <= Occasion.all.size

pub Season is Json

pub fn Season.new(seed: Int) -> Season {
  Season { seed, memories: List.filled(town.local_count, Memory()) }
}

pub fn Season.takings(self) -> Int { @ledger.sum(tally => tally.takings) }

pub fn Season.purse(self) -> Int { @takings() - @spent }

// This is none once the season is over.
pub fn Season.next_occasion(self) -> Occasion? { Occasion.all.get(@ledger.size) }

pub fn Season.rank(self) -> Rank {
  claim every rank: Rank { (Int(rank) <= Int(result)) == (rank.takings <= @takings()) }

  Rank.all.last_where(rank => rank.takings <= @takings()) else panic("takings aren't negative")
}

pub fn Season.next_rank(self) -> Rank? { Rank.all.get(Int(@rank()) + 1) }

// The takings to beat, given the best of the earlier seasons. Only a finished season counts.
pub fn Season.best_after(self, earlier: Int?) -> Int? {
  spec is_finished = @ledger.size == 10
  claim result == earlier or (is_finished and result == @takings())
  claim if is_finished { result is some(best) and best >= @takings() }

  // A best is never lost or lowered.
  claim if earlier is some(record) { result is some(best) and best >= record }

  is_better = earlier is not some(record) or @takings() > record
  if @next_occasion() is none and is_better { @takings() } else { earlier }
}

pub fn Season.can_buy(self, item: Item) -> Bool {
  claim result
    == (not item.is_in(@kit) and @spent + item.price() <= @ledger.sum(tally => tally.takings))

  not item.is_in(@kit) and item.price() <= @purse()
}

pub fn Season.buy(edit self, item: Item) {
  claim if (old self).can_buy(item) {
    item.is_in(@kit) and @spent == old @spent + item.price()
  } else {
    identical(self, old self)
  }

  // Nothing is paid for twice, and buying one thing never takes another away.
  claim if item.is_in(old @kit) { @spent == old @spent }
  claim every other: Item {
    if other.is_in(old @kit) { other.is_in(@kit) }
  }

  // Nothing else comes with it, except that a paddle stands in for the shorter ones.
  claim every other: Item {
    if other.is_in(@kit) and not other.is_in(old @kit) {
      other == item
        or (other is :paddle(shorter) and item is :paddle(bought) and shorter.reach < bought.reach)
    }
  }

  // Shopping changes neither the books, which the rank goes by, nor the people who'll come.
  claim identical(self, Season { ..old self, kit: @kit, spent: @spent })

  if not @can_buy(item) { return }
  item.add_to(edit @kit)
  @spent += item.price()
}

pub fn Season.begin(self, occasion: Occasion) -> Day {
  claim result.visitors.size == occasion.visitors and result.kit == @kit
  claim every visitor in result.visitors {
    town.arrives_remembering(visitor.person, @memories) and visitor.story.is_empty()
  }

  claim town.has_no_local_twice(result.visitors.map(visitor => visitor.person))

  Day(@kit, town.people_for(@seed, occasion, @memories))
}

// A day's people and kit never change, so they show which season began it.
fn Season.began(self, occasion: Occasion, day: Day) -> Bool {
  day.kit == @kit and day.people() == @begin(occasion).people()
}

// Banks a finished day, and lets the locals remember it. Each day of the season counts only once.
pub fn Season.bank(edit self, occasion: Occasion, day: Day) -> Bool {
  claim result
    == (day.is_over() and Int(occasion) == old @ledger.size and (old self).began(occasion, day))
  claim if result { @ledger.size == old @ledger.size + 1 } else { identical(self, old self) }

  // A day goes only into the books of the season that began it.
  claim if result {
    day.kit == @kit and day.people() == (old self).begin(occasion).people()
  }

  // The books gain this day's tally, and no earlier row or purchase changes.
  claim if result { @ledger == old @ledger + [Tally.of(day.visitors)] }
  claim @seed == old @seed and @kit == old @kit and @spent == old @spent

  // Nobody who came is left out of the new row, and neither is a payment or a tip.
  claim if result {
    @ledger[Int(occasion)].visitors == day.visitors.size
      and @ledger[Int(occasion)].buyers == day.visitors.sum(visitor => visitor.payments)
      and @takings() == old @takings() + day.visitors.sum(visitor => visitor.paid + visitor.tip)
  }

  // Each local goes home with what they've seen, and one who stayed at home forgets nothing.
  claim if result and town.has_no_local_twice(day.visitors.map(visitor => visitor.person)) {
    every visitor in day.visitors {
      if visitor.person.local is some(local) {
        identical(@memories.get(local), some(visitor.memory))
      }
    }
  }

  claim every local, memory in old @memories {
    identical(@memories[local], memory)
      or any visitor in day.visitors { visitor.person.local == local }
  }

  if not day.is_over() or Int(occasion) != @ledger.size or not @began(occasion, day) {
    return false
  }

  @ledger.push(Tally.of(day.visitors))
  for visitor in day.visitors {
    if visitor.person.local is some(local) { @memories[local] = visitor.memory }
  }

  true
}
