// The choreography: where the paddle, the scoop and the cone are at each moment of each act.
import browser
import math { pi, tau }
import ../rules/service { Act }
import ../rules/sight { Paddle }
import ../rules/tricks { Trick }
import ./doll
import ./pen { Pen, Point, at, cord, disc, placed }

pub const grip = at(535.0, 268.0)
pub const bell = at(592.0, 212.0)
const tub = at(556.0, 284.0)
const offer = at(654.0, 272.0)

// `progress` goes from 0 to 1 over the act.
pub data Motion { act: Act, progress: F64 }

// This rises to 1 at the middle of the act, and falls back to 0.
pub fn Motion.swing(self) -> F64 { min(1.0, 1.25 * (pi * @progress).sin().powi(2)) }

// `strand` is where the other end is stuck, if the ice cream is being stretched.
data Props {
  tip: Point,
  scoop: Point? = none,
  cone: Point? = none,
  turn: F64 = 0.0,
  strand: Point? = none,
}

fn holding(tip: Point, turn: F64 = 0.0) -> Props { Props { tip, scoop: tip, cone: tip, turn } }

fn between(from: Point, to: Point, share: F64) -> Point { from + (to - from) * share }

fn props_for(motion: Motion?, paddle: Paddle) -> Props {
  high = at(612.0, 205.0 - 1.2 * F64(paddle.lift - Paddle.short.lift))
  some(now) = motion else return Props { tip: high }
  match now.act {
    :counting_change => Props { tip: between(high, tub, now.progress) }
    :scooping => {
      tip = between(tub, offer, now.progress) - at(0.0, 55.0 * (pi * now.progress).sin())
      if now.progress < 0.75 { Props { tip, scoop: tip, strand: tub } } else { holding(tip) }
    }
    :teasing(trick) => props_for_trick(trick, now, high)
    :handing_over => Props { tip: between(offer, high, now.progress), scoop: offer, cone: offer }
  }
}

fn props_for_trick(trick: Trick, motion: Motion, high: Point) -> Props {
  (progress, swing) = (motion.progress, motion.swing())
  raised = between(offer, high, swing)
  match trick {
    :snatch => holding(raised, turn: 0.5 * swing * (3.0 * tau * progress).sin())
    :empty_cone => Props { tip: raised, scoop: raised, cone: offer }
    :flip => holding(raised + at(55.0 * swing, 0.0), turn: pi * swing)
    :bell => holding(between(offer, bell + at(22.0, 0.0), swing), turn: -0.8 * swing)
    :windmill => {
      angle = -pi * (1.0 - (pi * progress).cos())
      holding(grip + at(angle.cos(), angle.sin()) * (offer.x - grip.x), turn: angle)
    }
    :stretch => {
      tip = between(offer, high + at(90.0, -70.0), swing)
      Props { tip, scoop: tip, cone: offer, strand: offer }
    }
    :toss => {
      flying = offer - at(0.0, (offer.y - high.y + 90.0) * 4.0 * progress * (1.0 - progress))
      Props {
        tip: between(offer, high, 0.3 * swing),
        scoop: flying,
        cone: flying,
        turn: 2.0 * tau * progress,
      }
    }
  }
}

pub fn draw(pen: Pen, motion: Motion?, paddle: Paddle) {
  props = props_for(motion, paddle)
  shaft = props.tip - grip
  reach = max(shaft.x.hypot(shaft.y), 1.0)

  // The paddle slides through the vendor's hand, so what isn't in front sticks out behind.
  butt = grip - shaft * ((F64(paddle.reach) / 5.0 - reach).clamp(16.0, 44.0) / reach)
  cord(pen, "#55606b", 5.0, butt, props.tip)
  cord(pen, "#e8eef2", 2.6, butt, props.tip)
  cord(pen, "#7a4424", 6.0, butt, grip)
  disc(pen, "#e8eef2", props.tip.x, props.tip.y, 5.0)
  disc(pen, "#e0a878", grip.x, grip.y, 5.5)

  if props.strand is some(root) { draw_strand(pen, root, props.tip) }
  if props.cone is some(cone) {
    placed(pen, cone, () => doll.draw_cone(pen), turn: props.turn)
  }

  if props.scoop is some(scoop) {
    placed(pen, scoop, () => doll.draw_scoop(pen), turn: props.turn)
  }
}

// A rope of ice cream, which is thinnest in the middle.
fn draw_strand(pen: Pen, from: Point, to: Point) {
  for i in 0..16 {
    share = F64(i) / 16.0
    thickness = 16.0 - 12.0 * (pi * share).sin()
    cord(pen, "#ffb3c9", thickness, between(from, to, share), between(from, to, share + 1.0 / 16.0))
  }
}
