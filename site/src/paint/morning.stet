// Before opening, the vendor rehearses for a cat while the first walkers go by.
import browser
import ../rules/film { Figure }
import ../rules/sight { Spot }
import ../rules/tricks { Trick }
import ../rules/walking { edge }
import ./paddle { Motion }
import ./pen { Pen, at, cord, disc, ink, oval, placed, polygon, slab }

const seconds_per_trick = 2.0

pub fn rehearsal(tricks: [Trick], seconds: F64) -> Motion {
  count = seconds / seconds_per_trick
  Motion {
    act: :teasing(tricks[count.floor().to_int_clamped(0) % tricks.size]),
    progress: count.floor_mod(1.0),
  }
}

// These are only scenery, and aren't among the day's visitors.
pub fn walkers(tick: Int) -> List<Figure> {
  List.filled_by(9, id => {
    (pace, direction) = (8 + id % 4, if id % 2 == 0 { 1 } else { -1 })
    x = ((id * 770 + tick * pace) % (2 * edge + 100) - edge - 50) * direction
    y = 220 + 45 * id
    Figure {
      id,
      looks: 40 + 11 * id,
      from: Spot { x, y },
      to: Spot { x: x + pace * direction, y },
      is_child: id % 4 == 3,
    }
  })
}

const ginger = "#e08a3c"

pub fn draw_cat(pen: Pen, motion: Motion, seconds: F64) {
  slab(pen, "#9a6a3e", 662.0, 320.0, 46.0, 30.0, corner: 3.0)
  for y in [329.0, 339.0] { slab(pen, "#7a4f2a", 662.0, y, 46.0, 2.0) }
  placed(pen, at(686.0, 321.0), () => {
    cord(pen, ginger, 5.0, at(8.0, -4.0), at(26.0 + 4.0 * (3.0 * seconds).sin(), -22.0), sag: 6.0)
    oval(pen, ginger, 1.0, -13.0, 12.0, 14.0)
    oval(pen, "#fff6e4", -4.0, -11.0, 5.0, 10.0)
    cord(pen, ginger, 5.0, at(-6.0, -18.0), at(-21.0, -28.0 + 16.0 * motion.swing()))
    for x in [-11.0, 2.0] {
      polygon(pen, ginger, [at(x - 4.0, -35.0), at(x, -47.0), at(x + 4.0, -35.0)])
    }

    oval(pen, ginger, -4.5, -31.0, 11.0, 9.5)
    for x in [-10.5, -3.0] { disc(pen, ink, x, -32.0 - 2.0 * motion.swing(), 1.6) }
  })
}
