// Who someone is when they step onto the promenade. None of this changes during the day.
import ./kit { Kit }
import ./sight { Spot }
import ./tricks { Memory }

pub const adult_height = 175
pub const child_height = 120

pub type Hunger = Int where 0 <= it <= 10

pub data Person {
  name: Text,
  arrives: Int,
  entrance: Spot,
  // Centimeters a tick.
  pace: Int = 13,
  is_child: Bool = false,
  hunger: Hunger = 5,
  // The least impression that will make them stop.
  fussiness: Int = 40,
  // A regular came out for ice cream and goes straight to the line. Everyone else is a passerby.
  is_regular: Bool = false,
  // A local's number in the town. Locals remember tricks from one day to the next.
  local: Int? = none,
  memory: Memory = Memory(),
  // This picks their clothes and hair.
  looks: Size = 0,
}

pub fn Person.height(self) -> Int {
  if @is_child { child_height } else { adult_height }
}

// This is 1 for someone walking to the right, and -1 for someone walking to the left.
pub fn Person.direction(self) -> Int {
  if @entrance.x < 0 { 1 } else { -1 }
}

// How many ticks they'll wait for a cone. The hungrier they are, the fewer.
pub fn Person.patience(self, kit: Kit) -> Int {
  ticks = 360 - 20 * @hunger
  if kit.employs(:tea_seller) { ticks * 3 / 2 } else { ticks }
}

pub proof fn hunger_shortens_patience(hungrier: Person, other: Person, kit: Kit) {
  require hungrier.hunger > other.hunger

  claim 0 < hungrier.patience(kit) < other.patience(kit)
}
