// What the stall owns and who works there.
import json { Json }
import ./sight { Paddle }
import ./tricks { Trick }

pub table Helper | title: Str {
  tea_seller     | "Tea seller"
  scooper        | "Scooper"
  usher          | "Usher"
  cashier        | "Cashier"
}

pub Helper is Json

pub data Kit {
  tricks: List<Trick> = [:snatch, :empty_cone],
  paddle: Paddle = :short,
  helpers: List<Helper> = [],
} where tricks.size > 0

pub Kit is Json

pub fn Kit.employs(self, helper: Helper) -> Bool { @helpers.has(helper) }

// The vendor goes through the whole repertoire before he repeats himself.
pub fn Kit.trick_after(self, performed: Size) -> Trick { @tricks[performed % @tricks.size] }

pub fn Kit.scooping_ticks(self) -> Int {
  if @employs(:scooper) { 4 } else { 12 }
}
