// Turns the game's numbers into words.
import ./rules/day { opening_hour, ticks_per_hour }

pub fn lira(amount: Int) -> Text { "₺{amount.with_commas()}" }

pub fn clock(tick: Int) -> Text {
  minutes = 60 * opening_hour + tick * 60 / ticks_per_hour
  "{(minutes / 60 % 24).zero_pad(2)}:{(minutes % 60).zero_pad(2)}"
}

expect lira(1250) == "₺1,250"
expect clock(0) == "10:00" and clock(131) == "11:05" and clock(1700) == "00:10"
