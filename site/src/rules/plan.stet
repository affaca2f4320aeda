// The player's orders: how long to tease and what to charge, given how many are waiting.
import json { Json }

pub const most_tricks = 6
pub const lowest_price = 5
pub const highest_price = 30

// A season begins at this price, and it's the one that regulars have agreed to.
pub const usual_price = 10

pub type TrickCount = Int where 0 <= it <= most_tricks
pub type Price = Int where lowest_price <= it <= highest_price

pub table LineLength | title: Str {
  empty              | "Nobody waiting"
  short              | "1–2 waiting"
  medium             | "3–4 waiting"
  long               | "5–7 waiting"
  huge               | "8 or more waiting"
}

pub table line_length(waiting: Size) -> LineLength {
  0     => :empty
  1..=2 => :short
  3..=4 => :medium
  5..=7 => :long
  else  => :huge
}

pub data Plan { counts: List<TrickCount> = [4, 3, 3, 2, 2], prices: List<Price> = [usual_price; 5] }
  where counts.size == LineLength.all.size and prices.size == LineLength.all.size

pub Plan is Json

pub fn Plan.tricks_for(self, length: LineLength) -> TrickCount { @counts[Int(length)] }

pub fn Plan.set_tricks(edit self, length: LineLength, count: TrickCount) {
  @counts[Int(length)] = count
}

pub fn Plan.price_for(self, length: LineLength) -> Price { @prices[Int(length)] }

pub fn Plan.set_price(edit self, length: LineLength, price: Price) { @prices[Int(length)] = price }

pub fn Plan.reset_prices(edit self) {
  claim @counts == old @counts and every length: LineLength { @price_for(length) == 10 }

  @prices.fill(usual_price)
}
