// The cart, the vendor and the helpers.
import browser
import ../rules/kit { Helper, Kit }
import ../rules/plan { Price }
import ../wording { lira }
import ./doll { Outfit, Pose }
import ./paddle { Motion }
import ./pen { Pen, at, cord, disc, ink, oval, placed, polygon, slab, words }

const red = "#c8372d"
const gold = "#f5c04a"
const cream = "#fff6e4"

// The chalkboard is up on the awning, where nobody's head or sign can reach it.
pub const board_center = at(494.0, 138.0)
pub const board_size = at(124.0, 66.0)

const uniform = Outfit {
  skin: "#e0a878",
  hair: "#2c2024",
  shirt: "#ffffff",
  trousers: "#2f2f3a",
  headwear: :fez,
}

pub fn draw(pen: Pen, kit: Kit, price: Price, motion: Motion?, seconds: F64) {
  for x in [412.0, 576.0] { cord(pen, "#a9772a", 5.0, at(x, 180.0), at(x, 290.0)) }
  for helper in kit.helpers { draw_helper(pen, helper, seconds) }
  draw_vendor(pen)
  draw_cart(pen)
  draw_awning(pen)
  draw_board(pen, price)
  draw_bell(
    pen,
    if motion is some(now) and now.act == :teasing(:bell) { now.swing() } else { 0.0 },
    seconds,
  )
  if motion is some(now) and now.act is :teasing(trick) {
    draw_title(pen, trick.title, now.swing())
  }
}

fn draw_vendor(pen: Pen) {
  (feet, scale) = (at(502.0, 322.0), 1.45)
  placed(pen, feet, scale: scale, draw: () => {
    doll.draw(pen, uniform, Pose { facing: 0.7, hand: (paddle.grip - feet) / scale })
    for side in [-1.0, 1.0] {
      polygon(pen, red, [
        at(11.0 * side, -48.0),
        at(5.0 * side, -49.0),
        at(2.5 * side, -22.0),
        at(11.5 * side, -22.0),
      ])
      cord(pen, gold, 1.3, at(5.0 * side, -48.0), at(2.5 * side, -22.0))
      cord(pen, ink, 2.6, at(2.8, -56.5), at(2.8 + 8.5 * side, -57.5), sag: 1.5)
    }
  })
}

fn draw_cart(pen: Pen) {
  oval(pen, "#40201830", 494.0, 358.0, 104.0, 11.0)
  for (x, flavor) in [(436.0, "#b9dc9a"), (474.0, cream), (552.0, "#ffb3c9")] {
    oval(pen, flavor, x, 283.0, 13.0, 6.0)
    slab(pen, "#c9d2d8", x - 15.0, 283.0, 30.0, 8.0)
  }

  slab(pen, red, 408.0, 292.0, 172.0, 54.0, corner: 5.0)
  slab(pen, gold, 402.0, 288.0, 184.0, 7.0, corner: 3.0)
  slab(pen, "#9e2520", 418.0, 301.0, 152.0, 26.0, corner: 13.0)
  words(pen, gold, 17, "DONDURMA", 494.0, 315.0)
  for x in [436.0, 552.0] {
    disc(pen, ink, x, 346.0, 15.0)
    disc(pen, gold, x, 346.0, 10.5)
    disc(pen, red, x, 346.0, 4.0)
  }
}

fn draw_awning(pen: Pen) {
  for stripe in 0..9 {
    color = if stripe % 2 == 0 { red } else { cream }
    (top, bottom) = (440.0 + 12.0 * F64(stripe), 386.0 + 24.0 * F64(stripe))
    polygon(pen, color, [
      at(top, 136.0),
      at(top + 12.5, 136.0),
      at(bottom + 24.5, 176.0),
      at(bottom, 176.0),
    ])
    oval(pen, color, bottom + 12.0, 176.0, 12.0, 9.0)
  }
}

fn draw_board(pen: Pen, price: Price) {
  corner = board_center - board_size / 2.0
  (across, down) = (board_size.x, board_size.y)
  slab(pen, "#a9772a", corner.x, corner.y, across, down, corner: 7.0)
  slab(pen, "#1f3d33", corner.x + 6.0, corner.y + 6.0, across - 12.0, down - 12.0, corner: 3.0)
  words(pen, "#ffffff", 46, lira(price), board_center.x, board_center.y + 3.0)
}

fn draw_bell(pen: Pen, ringing: F64, seconds: F64) {
  placed(
    pen,
    paddle.bell - at(0.0, 28.0),
    turn: 0.5 * ringing * (30.0 * seconds).sin(),
    draw: () => {
      disc(pen, "rgb(255 240 170 / {0.5 * ringing})", 0.0, 26.0, 28.0)
      cord(pen, ink, 1.5, at(0.0, 0.0), at(0.0, 16.0))
      disc(pen, "#a9772a", 0.0, 34.0, 3.0)
      disc(pen, gold, 0.0, 22.0, 7.0)
      polygon(pen, gold, [at(-7.0, 22.0), at(7.0, 22.0), at(10.0, 33.0), at(-10.0, 33.0)])
    },
  )
}

fn draw_title(pen: Pen, title: Str, swing: F64) {
  placed(pen, at(494.0, 80.0), scale: min(1.0, 2.5 * swing), turn: -0.04, draw: () => {
    slab(pen, ink, -105.0, -17.0, 210.0, 34.0, corner: 17.0)
    words(pen, gold, 19, "{title}!", 0.0, 1.0)
  })
}

fn draw_helper(pen: Pen, helper: Helper, seconds: F64) {
  feet = match helper {
    :scooper => at(444.0, 306.0)
    :usher => at(350.0, 352.0)
    :cashier => at(770.0, 306.0)
    :tea_seller => at(965.0 + 60.0 * (seconds / 3.0).sin(), 306.0)
  }

  placed(pen, feet, () => {
    hand = at(20.0, -42.0 + 3.0 * (5.0 * seconds).sin())
    doll.draw(pen, uniform, Pose { facing: 0.4, hand })
    slab(pen, red, -11.5, -29.0, 23.0, 5.0)
    placed(pen, hand, () => draw_tool(pen, helper))
  })
}

fn draw_tool(pen: Pen, helper: Helper) {
  match helper {
    :scooper => cord(pen, "#e8eef2", 3.0, at(-3.0, -8.0), at(9.0, 22.0))
    :usher => for y in [0.0, -7.0] { oval(pen, red, 4.0, y, 14.0, 4.5) }
    :cashier => slab(pen, gold, -4.0, -11.0, 17.0, 11.0, corner: 2.0)
    :tea_seller => {
      slab(pen, gold, -9.0, -4.0, 26.0, 3.0)
      for x in [-6.0, 2.0, 10.0] { slab(pen, "#a8341c", x, -12.0, 5.0, 8.0, corner: 2.0) }
    }
  }
}
