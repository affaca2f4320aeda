// The sky, the far shore, the sea and the paving.
import browser
import math { pi }
import ../rules/calendar { Weather }
import ./pen { Pen, at, cord, disc, height, oval, placed, polygon, scatter, slab, width }

const horizon = 178.0
pub const sea_wall = 292.0

// `progress` goes from 0 at opening to 1 at closing, and `seconds` keeps the small things moving.
pub data Ambience { weather: Weather, progress: F64, seconds: F64 }

pub fn Ambience.dusk(self) -> F64 {
  start = if @weather == :festive { 0.3 } else { 0.68 }
  ((@progress - start) / (1.0 - start)).clamp(0.0, 1.0)
}

// The top of the sky, the bottom of the sky, and the sea.
table colors(weather: Weather) -> (Int, Int, Int) {
  :sunny or :festive => (0x62b6e8, 0xd9f1f5, 0x2a9db5)
  :hot               => (0x7cc4e6, 0xffeebb, 0x22aeb8)
  :gray              => (0x8f9fb3, 0xd8dee3, 0x4f8394)
}

// The color that's `share` of the way from one 0xRRGGBB to another.
fn blend(from: Int, to: Int, share: F64) -> Text {
  channels = [16, 8, 0].map(shift => {
    (F64((from >> shift) & 255) * (1.0 - share) + F64((to >> shift) & 255) * share).to_fixed(0)
  })

  "rgb({channels.join(" ")})"
}

pub fn draw(pen: Pen, ambience: Ambience) {
  draw_sky(pen, ambience)
  draw_far_shore(pen, ambience.dusk())
  draw_sea(pen, ambience)
  draw_paving(pen, ambience.dusk())
  draw_lamps(pen, ambience)
}

fn draw_sky(pen: Pen, ambience: Ambience) {
  (top, bottom, _) = colors(ambience.weather)
  dusk = ambience.dusk()
  sky = pen.create_linear_gradient(0, 0, 0, horizon)
  sky.add_color_stop(0, blend(top, 0x463a7a, dusk))
  sky.add_color_stop(1, blend(bottom, 0xffa070, dusk))
  pen.fill_style = sky
  pen.fill_rect(0, 0, width, horizon + 1.0)

  arc = 0.2 + 0.72 * ambience.progress
  sun = at(width * arc, horizon - 140.0 * (pi * arc).sin())
  disc(pen, "#fff6d040", sun.x, sun.y, if ambience.weather == :hot { 56.0 } else { 36.0 })
  disc(pen, blend(0xfffbe0, 0xffd27a, dusk), sun.x, sun.y, 23.0)

  cloud = blend(0xffffff, 0xe9a0a0, dusk)
  for i in 0..if ambience.weather == :gray { 12 } else { 4 } {
    x = (F64(i) * 370.0 + ambience.seconds * 4.0).floor_mod(width + 200.0) - 100.0
    y = 28.0 + 60.0 * scatter(i + 1)
    slab(pen, cloud, x - 50.0, y, 100.0, 16.0, corner: 8.0)
    disc(pen, cloud, x - 14.0, y, 15.0)
    disc(pen, cloud, x + 11.0, y + 3.0, 12.0)
  }

  for i in 0..4 {
    gull = at(
      (F64(i) * 290.0 - ambience.seconds * 22.0).floor_mod(width + 40.0) - 20.0,
      40.0 + 70.0 * scatter(i + 20),
    )
    flap = 3.0 * (ambience.seconds * 6.0 + F64(i)).sin()
    for side in [-9.0, 9.0] {
      cord(pen, "#ffffff", 2.0, gull, gull + at(side, flap - 2.0), sag: -2.0)
    }
  }
}

fn draw_far_shore(pen: Pen, dusk: F64) {
  hills = blend(0xb2d3de, 0xb2708a, dusk)
  oval(pen, hills, 180.0, horizon, 380.0, 40.0)
  oval(pen, hills, 860.0, horizon, 260.0, 30.0)
  town = blend(0x8db4c8, 0x6b4878, dusk)
  for i in 0..44 {
    rise = 7.0 + 17.0 * scatter(i)
    slab(pen, town, F64(i) * 24.0, horizon - rise, 23.0, rise)
    slab(pen, "rgb(255 220 140 / {dusk})", F64(i) * 24.0 + 8.0, horizon - rise + 4.0, 3.0, 3.0)
  }

  placed(pen, at(270.0, horizon - 12.0), () => draw_mosque(pen, town))
  placed(pen, at(900.0, horizon - 10.0), () => draw_mosque(pen, town), scale: 0.7)
}

fn draw_mosque(pen: Pen, color: Str) {
  slab(pen, color, -48.0, -16.0, 96.0, 28.0)
  disc(pen, color, 0.0, -22.0, 26.0)
  cord(pen, color, 2.0, at(0.0, -46.0), at(0.0, -57.0))
  for side in [-1.0, 1.0] {
    disc(pen, color, side * 32.0, -15.0, 14.0)
    x = side * 60.0
    polygon(pen, color, [
      at(x - 3.0, 12.0),
      at(x - 3.0, -62.0),
      at(x, -82.0),
      at(x + 3.0, -62.0),
      at(x + 3.0, 12.0),
    ])
    slab(pen, color, x - 5.0, -46.0, 10.0, 3.0)
  }
}

fn draw_sea(pen: Pen, ambience: Ambience) {
  slab(
    pen,
    blend(colors(ambience.weather).2, 0x414d86, ambience.dusk()),
    0.0,
    horizon,
    width,
    sea_wall - horizon,
  )
  for i in 0..46 {
    x = width * scatter(i + 50) + 8.0 * (ambience.seconds + F64(i)).sin()
    depth = scatter(i + 150)
    slab(pen, "#ffffff38", x, horizon + 4.0 + 90.0 * depth, 12.0 + 26.0 * depth, 2.0)
  }

  ferry = at((180.0 + ambience.seconds * 9.0).floor_mod(width + 200.0) - 100.0, horizon + 32.0)
  placed(pen, ferry, () => {
    slab(pen, "#f2b632", -6.0, -36.0, 11.0, 16.0)
    slab(pen, "#fdfaf2", -36.0, -23.0, 70.0, 15.0, corner: 3.0)
    for i in 0..8 { slab(pen, "#3c5a70", -31.0 + 8.0 * F64(i), -19.0, 5.0, 5.0) }
    polygon(pen, "#fdfaf2", [at(-50.0, -10.0), at(54.0, -12.0), at(44.0, 0.0), at(-45.0, 0.0)])
    slab(pen, "#2b4256", -45.0, -2.0, 90.0, 3.0)
  })
}

fn draw_paving(pen: Pen, dusk: F64) {
  stone = blend(0xfff6e4, 0xc9a9b0, dusk)
  for i in 0..60 {
    slab(pen, stone, F64(i) * 20.0 + 6.0, sea_wall - 30.0, 8.0, 28.0, corner: 4.0)
  }

  slab(pen, stone, 0.0, sea_wall - 35.0, width, 7.0)
  slab(pen, stone, 0.0, sea_wall - 6.0, width, 7.0)
  slab(pen, blend(0xdcbd96, 0x8f7488, dusk), 0.0, sea_wall, width, height - sea_wall)
  for row in 0..12 {
    y = sea_wall + 34.0 * F64(row)
    slab(pen, "#5a382014", 0.0, y, width, 1.5)
    for column in 0..14 {
      slab(pen, "#5a382014", 90.0 * F64(column) + 45.0 * F64(row % 2), y, 1.5, 34.0)
    }
  }
}

const bunting = ["#e2483d", "#ffd25e", "#fff6e4", "#58b88a"]

fn draw_lamps(pen: Pen, ambience: Ambience) {
  glow = "rgb(255 214 130 / {0.3 * ambience.dusk()})"
  for (x, awning) in [(70.0, 400.0), (1130.0, 590.0)] {
    (from, to) = (at(x, 150.0), at(awning, 160.0))
    cord(pen, "#4a3b45", 1.2, from, to, sag: 34.0)
    for i in 1..14 {
      share = F64(i) / 14.0
      top = from + (to - from) * share + at(0.0, 136.0 * share * (1.0 - share))
      sway = 2.0 * (ambience.seconds * 3.0 + F64(i)).sin()
      if ambience.weather == :festive {
        disc(pen, glow, top.x, top.y + 10.0, 17.0)
        oval(pen, bunting[i % 2], top.x + sway / 2.0, top.y + 10.0, 8.0, 10.0)
      } else {
        polygon(pen, bunting[i % 4], [top - at(7.0, 0.0), top + at(7.0, 0.0), top + at(sway, 17.0)])
      }
    }

    cord(pen, "#33424a", 5.0, at(x, 145.0), at(x, sea_wall + 6.0))
    slab(pen, "#33424a", x - 7.0, sea_wall - 12.0, 14.0, 22.0, corner: 3.0)
    disc(pen, glow, x, 134.0, 32.0)
    disc(pen, "#fff3cf", x, 134.0, 12.0)
  }
}
