// One suggestion for tomorrow, about whatever cost the most today.
import ./rules/day { Day }

pub table Advice | text: Str {
  tease_more     | "Hardly anyone saw a trick. Tease for longer when nobody is waiting, since that's your only advertising."
  hurry          | "The line cost you sales and tips. Tease less when people are waiting, though a buyer needs one trick to tip."
  be_seen        | "Many people never got a good look at a trick. A longer paddle shows farther and over more heads."
  learn_tricks   | "Many people saw the act and weren't won over. The more tricks you know, the longer it stays fresh."
}

pub fn advice_for(day: Day) -> Advice {
  unseen = day.count_of(:missed) + day.count_of(:hidden) + day.count_of(:crowded_out)
  unmoved = day.count_of(:stale) + day.count_of(:unimpressed) + day.count_of(:bored)
  annoyed = day.count_of(:gave_up) + day.count_of(:balked) + day.count_of(:kept_waiting)

  if 2 * annoyed > day.count_of(:delighted) { return :hurry }
  if 3 * day.count_of(:missed) > 2 * day.visitors.size { return :tease_more }
  if unseen > unmoved { :be_seen } else { :learn_tricks }
}
