// What the evening's replay shows of the day.
import test_tabs { BrowserTab, TestColor, css }
import ../driver { gauges, open_game, play_a_day }
import ../rules/helpers { season_after }
import ../rules/plan { Plan }
import ../screens { color_on_ground }

with test_tabs

test "the replay dresses the first customer as a buyer" {
  tab = open_game()
  play_a_day(tab)
  tab.type("Replay time", "60")
  expect color_on_ground(tab, 120, 20, rise: 26.0)
    == TestColor { r: 0x1f, g: 0x9d, b: 0x63, a: 255 }
}

test "the replay's gauges, chart and shadows show the day as it stood at that moment" {
  var today = season_after(0, Plan {}, []).begin(:opening)
  for _ in 0..=1060 { today.advance(Plan {}) }
  counts = [
    today.crowd().size,
    today.line().size,
    today.visitors.count(visitor => visitor.cones == 1),
  ]
  expect Set.of(counts).size == 3

  tab = open_game()
  play_a_day(tab)
  tab.type("Replay time", "1060")
  expect gauges(tab)[0] == "18:50" and gauges(tab)[1..4] == counts.map(count => "{count}")
  ratio = charted(tab, "path.crowd", 1060) / charted(tab, "path.line", 1060)
  expect ratio.is_near(F64(counts[0]) / F64(counts[1]), 0.02)

  // The ground just behind the leftmost spectator is darker than the ground beside that.
  spot = today.crowd().min_by(body => body.at.x)?.at else panic("there's a crowd")
  behind = color_on_ground(tab, spot.x * 9 / 8, spot.y * 9 / 8)
  expect behind.b + 20 < color_on_ground(tab, spot.x * 9 / 8, spot.y - 80).b
}

// How high one of the chart's outlines is at a tick of the first day, which has 1,437 of them.
fn charted(tab: BrowserTab, outline: Str, tick: Int) -> F64 {
  path = tab.attribute(css(outline), "d") else panic("there's no outline")
  var rise = 0.0
  for step in path.split('H') {
    (across, some(down)) = step.cut('V') else continue
    (some(x), some(y)) = (across.to_float(), down.to_float()) else continue
    if x <= 900.0 * F64(tick) / 1437.0 { rise = 62.0 - y }
  }

  rise
}
