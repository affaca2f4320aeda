// One small person, drawn with their feet at the origin.
import browser
import ./pen { Pen, Point, at, cord, disc, ink, oval, polygon, scatter, slab }

pub const head = at(0.0, -60.0)

pub type Headwear = short_hair | long_hair | bun | straw_hat | scarf | fez

pub data Outfit { skin: Text, hair: Text, shirt: Text, trousers: Text, headwear: Headwear }

// `facing` runs from -1, which is left, to 1. `hand` is where the leading hand is held, if it's up.
pub data Pose {
  facing: F64 = 0.0,
  stride: F64 = 0.0,
  hand: Point? = none,
  smile: F64 = 1.0,
  is_back_turned: Bool = false,
  is_cheering: Bool = false,
  is_seated: Bool = false,
}

const skins = ["#f6cfae", "#e9b58c", "#d29a6c", "#a86f48", "#7a4c31"]
const hairs = ["#2c2024", "#4b2e20", "#2c2024", "#8a4a26", "#d9aa52", "#bdb8b4"]

const shirts = [
  "#e4604e", "#f0a63c", "#4f9d7c", "#3f7fbf", "#8d6bb8", "#ec8fa8", "#fbf5e8", "#2f6f7a",
]

const trousers = ["#35415c", "#5b4a42", "#4d6f93", "#2f2f3a"]

// The same `looks` always give the same outfit. Only the staff wear a fez.
pub fn Outfit.of(looks: Size) -> Outfit {
  Outfit {
    skin: skins[pick(looks, skins.size)],
    hair: hairs[pick(looks + 1, hairs.size)],
    shirt: shirts[pick(looks + 2, shirts.size)],
    trousers: trousers[pick(looks + 3, trousers.size)],
    headwear: Headwear.all[pick(looks + 4, Int(Headwear.fez))],
  }
}

fn pick(looks: Int, choices: Int) -> Int {
  (scatter(looks) * F64(choices)).floor().to_int_clamped(0, choices - 1)
}

pub fn draw(pen: Pen, outfit: Outfit, pose: Pose) {
  pen.save()
  oval(pen, "#40201830", 0.0, 0.0, 17.0, 5.5)
  if pose.is_seated {
    oval(pen, "#b8322c", 0.0, -2.0, 20.0, 7.0)
    oval(pen, outfit.trousers, 0.0, -5.0, 15.0, 5.0)
    pen.translate(0, 17)
  } else {
    for side in [-1.0, 1.0] {
      cord(
        pen,
        outfit.trousers,
        7.5,
        at(4.5 * side, -24.0),
        at((4.5 + 8.0 * pose.stride) * side, -3.0),
      )
    }
  }

  slab(pen, outfit.shirt, -11.5, -50.0, 23.0, 30.0, corner: 8.0)
  draw_arms(pen, outfit, pose)
  pen.translate(head.x, head.y)
  draw_head(pen, outfit, pose)
  pen.restore()
}

fn draw_arms(pen: Pen, outfit: Outfit, pose: Pose) {
  for side in [-1.0, 1.0] {
    hand = match pose.hand {
      some(held) if held.x * side > 0.0 => held
      _ if pose.is_cheering => at(20.0 * side, -66.0)
      else => at((14.0 - 4.0 * pose.stride) * side, -27.0)
    }

    cord(pen, outfit.shirt, 6.0, at(9.0 * side, -44.0), hand)
    disc(pen, outfit.skin, hand.x, hand.y, 3.6)
  }
}

fn draw_head(pen: Pen, outfit: Outfit, pose: Pose) {
  hair = if outfit.headwear == :scarf { outfit.trousers } else { outfit.hair }
  look = 4.0 * pose.facing
  if outfit.headwear is :long_hair | :scarf {
    slab(pen, hair, -13.0 - look / 2.0, -9.0, 26.0, 24.0, corner: 9.0)
  }

  if outfit.headwear == :bun { disc(pen, hair, -1.5 * look, -14.0, 6.0) }
  disc(pen, hair, 0.0, -1.5, 12.5)
  if not pose.is_back_turned {
    oval(pen, outfit.skin, look / 2.0, 2.0, 10.5, 9.5)
    for side in [-3.8, 3.8] { disc(pen, ink, look + side, 0.5, 1.4) }
    cord(pen, "#6b2a24", 1.3, at(look - 2.5, 6.0), at(look + 2.5, 6.0), sag: 1.4 * pose.smile)
  }

  if outfit.headwear == :straw_hat {
    oval(pen, "#e3bd62", 0.0, -7.0, 19.0, 4.5)
    slab(pen, "#f2d484", -10.0, -18.0, 20.0, 11.0, corner: 5.0)
    slab(pen, outfit.shirt, -10.0, -10.0, 20.0, 3.0)
  } else if outfit.headwear == :fez {
    polygon(pen, "#c42f2a", [at(-10.0, -8.0), at(-7.5, -22.0), at(7.5, -22.0), at(10.0, -8.0)])
    cord(pen, "#ffd25e", 1.6, at(0.0, -22.0), at(-12.0, -12.0), sag: -2.5)
  }
}

// A cone that hangs from the origin, which is the middle of its scoop.
pub fn draw_cone(pen: Pen) {
  polygon(pen, "#a9641f", [at(-10.0, 4.0), at(10.0, 4.0), at(0.0, 35.0)])
  polygon(pen, "#eab05c", [at(-8.0, 5.5), at(8.0, 5.5), at(0.0, 31.0)])
  for side in [-1.0, 1.0] {
    cord(pen, "#a9641f", 1.0, at(5.0 * side, 6.0), at(-3.5 * side, 18.0))
    cord(pen, "#a9641f", 1.0, at(5.0 * side, 14.0), at(-2.0 * side, 24.0))
  }
}

pub fn draw_scoop(pen: Pen) {
  disc(pen, "#d9688c", 0.0, -1.0, 12.0)
  disc(pen, "#ffb3c9", 0.0, -1.0, 10.7)
  oval(pen, "#fff3f6", -3.5, -5.0, 4.0, 3.0)
}
