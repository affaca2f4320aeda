// A chart of the crowd and the line through the day, which is also the replay's slider.
import ../paint/people { color_of }
import ../rules/day { ticks_per_hour }
import ../rules/film { Film, Frame }
import ../rules/outcome { Fate }
import ../state/playback
import ../wording { clock }
import ./slider { Slider }

const chart_width = 900.0
const baseline = 62.0
const chart_height = 46.0

// A sale, or someone walking away.
data Mark { tick: Int, fate: Fate }

fn marks_in(film: Film) -> List<Mark> {
  var marks = List<Mark>()
  for visitor in film.day.visitors {
    fate = visitor.outcome.fate
    if fate is :bought | :walked_away and visitor.story.last() is some(last) {
      marks.push(Mark { tick: last.tick, fate })
    }
  }

  marks
}

fn x_of(tick: Int, film: Film) -> F64 {
  (chart_width * F64(tick) / F64(max(film.last_tick(), 1))).round_to(1)
}

// The outline of the area under a count. `top` is the count that fills the chart.
fn area(film: Film, top: Int, count_in: fn(Frame) -> Int) -> Text {
  var path = "M0 {baseline}", level = 0
  for frame in film.frames {
    if count_in(frame) == level { continue }
    level = count_in(frame)
    path.add(
      "H{x_of(frame.tick, film)}V{(baseline - chart_height * F64(level) / F64(top)).to_fixed(1)}"
    )
  }

  "{path}H{chart_width}V{baseline}Z"
}

pub view Timeline(film: Film) {
  live top = film.frames.map(frame => max(frame.crowd.size, frame.waiting)).max() else 0

  <div class="timeline">
    <svg viewBox="0 0 {chart_width} 80" preserveAspectRatio="none" aria-hidden="true">
      <path class="crowd" d={area(film, @top, frame => frame.crowd.size)}/>
      <path class="line" d={area(film, @top, frame => frame.waiting)}/>
      for i, mark in marks_in(film) key i {
        <rect
          class="mark-{mark.fate.name}"
          x={x_of(mark.tick, film) - 2.0}
          y={if mark.fate == :bought { 65 } else { 72 }}
          width="4"
          height="6"
          fill={color_of(mark.fate)}
        />
      }
    </svg>
    for tick in 0..film.last_tick() - ticks_per_hour by 2 * ticks_per_hour {
      <span style.left="{100.0 * x_of(tick, film) / chart_width}%">{clock(tick)}</span>
    }
    <Slider
      class="needle"
      aria-label="Replay time"
      aria-valuetext={clock(playback.tick)}
      min="0"
      max={film.last_tick()}
      setting={playback.tick}
      on.set={playback.seek(value)}
    />
  </div>
  <small class="muted">
    "Drag along the day. Blue is the crowd and orange is the line. Click on anyone to follow them, or press N or B."
  </small>
}
