// The vendor's tricks, and how they wear thin on someone who has seen them before.
import json { Json }

// `wow` is how much a trick impresses the first time, and `ticks` is how long it takes.
pub table Trick | title: Str         | wow: u8 | ticks: Int {
  snatch        | "The Snatch"       | 48      | 14
  empty_cone    | "The Empty Cone"   | 56      | 16
  flip          | "Upside Down"      | 64      | 14
  bell          | "Ring the Bell"    | 68      | 12
  windmill      | "The Windmill"     | 84      | 16
  stretch       | "The Long Stretch" | 100     | 20
  toss          | "The Sky Toss"     | 120     | 18
}

pub Trick is Json

// How many times one person has seen each trick.
pub type Memory { seen: Map<Trick, Size> = Map() }

pub Memory is Json

pub fn Memory.new() -> Memory { Memory {} }

pub fn Memory.times_seen(self, trick: Trick) -> Size { @seen.get(trick) else 0 }

// How much the trick would impress this person now. Each repeat is worth half as much.
pub fn Memory.impression(self, trick: Trick) -> Int {
  times = @times_seen(trick)
  if times < 8 { trick.wow >> times } else { 0 }
}

// Remembers the trick, and returns how much it impressed.
pub fn Memory.witness(edit self, trick: Trick) -> Int {
  claim result == old @impression(trick)
  claim if old @times_seen(trick) == 0 { result == trick.wow and result > 0 }

  // A repeat impresses less, until it doesn't impress at all. Other tricks stay as fresh as they
  // were.
  claim @impression(trick) < result or @impression(trick) == result == 0
  claim @impression(trick) == result / 2
  claim every other: Trick {
    other == trick or @impression(other) == (old self).impression(other)
  }

  impression = @impression(trick)
  @seen[trick] = @times_seen(trick) + 1
  impression
}
