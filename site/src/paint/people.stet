// The visitors, and the signs over their heads.
import browser
import ../rules/film { Figure }
import ../rules/outcome { Fate, Happening }
import ./doll { Outfit, Pose }
import ./pen { Pen, Point, at, disc, ink, oval, placed, polygon, project, slab, words }

pub table color_of(fate: Fate) -> Literal {
  :bought      => "#1f9d63"
  :watched     => "#3b7ddd"
  :walked_away => "#dc3b2e"
  :passed      => "#a39a94"
}

// A reaction shows for this many ticks.
const reaction_ticks = 11.0

// `time` is in ticks, and its fraction is how far through this frame's step they are.
fn feet_of(figure: Figure, time: F64) -> Point {
  project(figure.from) + (project(figure.to) - project(figure.from)) * time.floor_mod(1.0)
}

fn scale_of(figure: Figure) -> F64 {
  if figure.is_child { 0.74 } else { 1.06 }
}

fn crown_of(figure: Figure, time: F64) -> Point {
  feet_of(figure, time) - at(0.0, scale_of(figure) * if figure.is_seated { 60.0 } else { 77.0 })
}

// How many pixels a point is from the middle of their body.
pub fn distance_to(figure: Figure, time: F64, point: Point) -> Int {
  gap = (feet_of(figure, time) + crown_of(figure, time)) / 2.0 - point
  gap.x.hypot(gap.y).to_int_clamped()
}

// What they're reacting to, and how far that has faded, from 0 to 1.
fn reaction_of(figure: Figure, time: F64) -> (Happening, F64)? {
  event = try figure.latest
  age = (time - F64(event.tick)) / reaction_ticks
  if age < 1.0 { (event.what, age) } else { none }
}

// In a replay, everyone wears the color of the way that their visit ended.
pub fn draw(pen: Pen, figure: Figure, time: F64, fate: Fate?) {
  var outfit = Outfit.of(figure.looks)
  if fate is some(known) {
    outfit = Outfit { ..outfit, shirt: color_of(known), trousers: color_of(known) }
  }

  pose = pose_of(figure, time)
  feet = feet_of(figure, time) - at(0.0, 2.0 * pose.stride.abs())
  placed(
    pen,
    feet,
    () => draw_with_cone(pen, outfit, pose, figure.has_cone),
    scale: scale_of(figure),
  )
}

fn draw_with_cone(pen: Pen, outfit: Outfit, pose: Pose, has_cone: Bool) {
  doll.draw(pen, outfit, pose)
  if has_cone and pose.hand is some(hand) { draw_ice_cream(pen, hand - at(0.0, 16.0), 0.75) }
}

fn draw_ice_cream(pen: Pen, center: Point, scale: F64) {
  placed(pen, center, () => doll.draw_cone(pen), scale: scale)
  placed(pen, center, () => doll.draw_scoop(pen), scale: scale)
}

fn pose_of(figure: Figure, time: F64) -> Pose {
  stride = if figure.from == figure.to { 0.0 } else { (time + F64(figure.id)).sin() }
  ahead = if figure.to.x < figure.from.x { -1.0 } else { 1.0 }
  mood = 2.0 * figure.patience - 1.0
  match figure.doing {
    :watching(_) => Pose {
      facing: if figure.to.x > 0 { -1.0 } else { 1.0 },
      stride: stride / 3.0,
      is_seated: figure.is_seated,
      is_back_turned: 3 * figure.to.x.abs() < figure.to.y,
      is_cheering: reaction_of(figure, time) is some((:saw(_, impression), age))
        and impression >= 30
        and age < 0.6,
    }
    :queuing => Pose { facing: -1.0, stride, smile: mood }
    :at_counter(_) => Pose {
      facing: -1.0,
      stride,
      smile: mood,
      hand: at(-23.0, -51.0) / scale_of(figure),
    }
    _ if figure.has_cone => Pose { facing: ahead, stride, hand: at(20.0 * ahead, -40.0) }
    // However patient they were, they go with the face of someone who has lost patience.
    _ if figure.latest?.what == :left(:sent_away) => Pose { facing: ahead, stride, smile: -0.5 }
    else => Pose { facing: ahead, stride, smile: mood / 2.0 }
  }
}

pub fn draw_halo(pen: Pen, figure: Figure, time: F64) {
  feet = feet_of(figure, time)
  oval(pen, ink, feet.x, feet.y, 30.0, 12.0)
  oval(pen, "#ffe066", feet.x, feet.y, 27.0, 10.0)
}

pub fn draw_name(pen: Pen, figure: Figure, time: F64, name: Str) {
  placed(pen, crown_of(figure, time) - at(0.0, 44.0), () => {
    polygon(pen, ink, [at(-7.0, 10.0), at(7.0, 10.0), at(0.0, 20.0)])
    draw_tag(pen, ink, name)
  })
}

pub fn draw_signs(pen: Pen, figure: Figure, time: F64) {
  crown = crown_of(figure, time)
  is_waiting = figure.doing is :queuing | :at_counter(_)
  if is_waiting { placed(pen, crown, () => draw_patience(pen, figure)) }
  (what, age) = reaction_of(figure, time) else return
  if is_waiting and what is not :paid(_) { return }
  center = crown - at(0.0, 8.0 * age + if is_waiting { 24.0 } else { 12.0 })
  placed(
    pen,
    center,
    () => draw_reaction(pen, what, figure.doing is :watching(_)),
    scale: min(1.0, 6.0 * (1.0 - age)),
  )
}

fn draw_patience(pen: Pen, figure: Figure) {
  slab(pen, ink, -15.0, -10.0, 30.0, 8.0, corner: 4.0)
  color = if figure.patience > 0.35 { "#7fe0a0" } else { "#ff7a66" }
  slab(pen, color, -13.0, -8.0, 26.0 * figure.patience, 4.0, corner: 2.0)
  if figure.is_owed_a_cone { draw_badge(pen, "#f5c04a", ink, "₺", at(0.0, 44.0), 7.0) }
}

fn draw_reaction(pen: Pen, what: Happening, is_watching: Bool) {
  origin = at(0.0, 0.0)
  match what {
    :stopped => draw_badge(pen, "#f5a81c", ink, "!", origin, 12.0)
    :saw(_, impression) if is_watching => draw_star(pen, 1.5 * F64(impression).sqrt())
    :saw(_, _) | :joined_line(_) => return
    :was_blocked(_) => draw_badge(pen, "#5b4a5e", "#ffffff", "?", origin, 10.0)
    :was_tempted(_) => {
      disc(pen, "#ffffff", 0.0, 0.0, 14.0)
      draw_ice_cream(pen, at(0.0, -5.0), 0.45)
    }
    :paid(price) => draw_tag(pen, color_of(:bought), "+₺{price}")
    :got_cone(tip) => if tip > 0 { draw_tag(pen, color_of(:bought), "+₺{tip} tip") }
    :left(outcome) => if outcome.fate == :walked_away {
      draw_tag(pen, color_of(:walked_away), "Hmph!")
    }
  }
}

fn draw_badge(pen: Pen, color: Str, text_color: Str, sign: Str, center: Point, radius: F64) {
  disc(pen, color, center.x, center.y, radius)
  words(pen, text_color, (1.5 * radius).to_int_clamped(), sign, center.x, center.y + 1.0)
}

fn draw_tag(pen: Pen, color: Str, text: Str) {
  across = 9.0 * F64(text.char_count()) + 18.0
  slab(pen, color, -across / 2.0, -11.0, across, 22.0, corner: 11.0)
  words(pen, "#ffffff", 15, text, 0.0, 1.0)
}

fn draw_star(pen: Pen, radius: F64) {
  corners = List.filled_by(10, i => {
    angle = (36.0 * F64(i)).to_radians()
    at(angle.sin(), -angle.cos()) * if i % 2 == 0 { radius } else { radius / 2.0 }
  })

  polygon(pen, "#f08c00", corners)
}
