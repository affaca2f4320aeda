// The day's books.
import json { Json }
import ./plan { Price, highest_price, lowest_price }
import ./visitor { Visitor }

// `walked_away` is a part of `watchers`, and not a fourth kind of visitor.
pub type Tally {
  pub readonly visitors: Size,
  pub readonly buyers: Size,
  pub readonly watchers: Size,
  pub readonly passed: Size,
  pub readonly walked_away: Size,
  pub readonly takings: Size,
}
  claim @visitors == @buyers + @watchers + @passed
  claim @walked_away <= @watchers

pub Tally is Json

pub fn Tally.of(visitors: [Visitor]) -> Tally {
  claim result.visitors == visitors.size
  claim result.watchers
    == visitors.count(visitor => visitor.outcome.fate is :watched | :walked_away)
  claim result.buyers == visitors.sum(visitor => visitor.cones)
  claim result.passed == visitors.count(visitor => visitor.outcome.fate == :passed)
  claim result.walked_away == visitors.count(visitor => visitor.outcome.fate == :walked_away)
  claim result.takings == visitors.sum(visitor => visitor.paid + visitor.tip)

  var buyers = 0, watchers = 0, passed = 0, walked_away = 0, takings = 0
  for visitor in visitors {
    match visitor.outcome.fate {
      :bought => buyers += 1
      :watched | :walked_away => watchers += 1
      :passed => passed += 1
    }

    if visitor.outcome.fate == :walked_away { walked_away += 1 }
    takings += visitor.spent()
  }

  Tally { visitors: visitors.size, buyers, watchers, passed, walked_away, takings }
}

// How many cones were sold at one price.
pub data Sales { price: Price, cones: Size }

pub fn sales_to(visitors: [Visitor]) -> List<Sales> {
  // Each price that was paid is there with its count, cheapest first, and no other is.
  claim every sales in result {
    sales.cones > 0 and sales.cones == visitors.count(visitor => visitor.paid == sales.price)
  }

  claim every at in 1..result.size { result[at - 1].price < result[at].price }
  claim result.sum(sales => sales.cones * sales.price) == visitors.sum(visitor => visitor.paid)

  var by_price = List<Sales>()
  for price in lowest_price..=highest_price {
    invariant by_price.sum(sales => sales.cones * sales.price) == paid_below(price, visitors)

    proof one_more_price(price, visitors)
    cones = visitors.count(visitor => visitor.paid == price)
    if cones > 0 { by_price.push(Sales { price, cones }) }
  }

  by_price
}

spec fn paid_below(price: Int, visitors: [Visitor]) -> Int {
  visitors.sum(visitor => if visitor.paid < price { visitor.paid } else { 0 })
}

proof fn one_more_price(price: Int, visitors: [Visitor]) {
  claim paid_below(price + 1, visitors)
    == paid_below(price, visitors) + visitors.count(visitor => visitor.paid == price) * price

  if visitors.size > 0 { one_more_price(price, visitors[1..]) }
}

pub fn tips_from(visitors: [Visitor]) -> Int { visitors.sum(visitor => visitor.tip) }

// What's left of the takings after the report's cones is just the tips.
pub proof fn tips_add_up(visitors: [Visitor]) {
  claim if Tally.of(visitors) returns tally and sales_to(visitors) returns by_price {
    tips_from(visitors) == tally.takings - by_price.sum(sales => sales.cones * sales.price)
  }
}
