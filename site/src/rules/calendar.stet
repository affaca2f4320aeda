// The ten days of the season, and the kind of crowd that each one brings.

pub type Weather = sunny | hot | gray | festive

// `locals` and `regulars` are among the `visitors`. Each person's hunger is drawn from 0 to
// `hunger`, and then capped at 10. `children` is a percentage of the tourists.
pub table Occasion | title: Str | visitors: Int | locals: Int | regulars: Int | hunger: Int
    | children: Int | weather: Weather {
  opening   | "Opening day"       | 220 | 40  | 7  | 9  | 15 | :sunny
  market    | "Market day"        | 260 | 70  | 7  | 9  | 10 | :sunny
  school    | "School trip"       | 300 | 40  | 7  | 9  | 55 | :sunny
  neighbors | "Neighbors' Sunday" | 220 | 120 | 8  | 10 | 15 | :sunny
  cruise    | "Cruise ship"       | 440 | 20  | 6  | 9  | 10 | :sunny
  breeze    | "Cold breeze"       | 270 | 80  | 5  | 6  | 10 | :gray
  heat      | "Heat wave"         | 350 | 60  | 12 | 14 | 20 | :hot
  derby     | "Derby day"         | 420 | 120 | 6  | 7  | 10 | :sunny
  holiday   | "Public holiday"    | 470 | 100 | 8  | 9  | 35 | :hot
  festival  | "Lantern festival"  | 600 | 120 | 8  | 9  | 20 | :festive
}

pub table Occasion.forecast(self) -> Str {
  :opening   => "Nobody here has seen your act. A few regulars will come by, so make a show of them."
  :market    => "Some of yesterday's locals are back, and they remember what they saw."
  :school    => "Children are easy to impress, but they can't see past a grown-up."
  :neighbors => "It's mostly locals today. They'll need something that they haven't seen."
  :cruise    => "A shipload of fresh eyes. Drawing them is easy, and serving them is the hard part."
  :breeze    => "Few people are hungry. It'll take a long show to tempt them, but they'll wait."
  :heat      => "Most people are hungry, and hungry people won't wait. Keep the line moving."
  :derby     => "The whole town walks past on its way to the match, and it has already eaten."
  :holiday   => "Families fill the promenade, and the front row hides you from the rest."
  :festival  => "The last day brings the biggest crowd of the summer. Hold nothing back."
}
