// Lights up the ground from which a grown-up can see the cone.
import browser
import math { tau }
import ../rules/person { adult_height }
import ../rules/sight { Body, Paddle, body_radius, forehead }
import ./backdrop { sea_wall }
import ./pen { Pen, ground_scale, height, stage_point, width }

pub fn draw(pen: Pen, paddle: Paddle, crowd: [Body]) {
  pen.save()
  pen.begin_path()
  pen.rect(0, sea_wall, width, height)
  pen.clip()
  pen.translate(stage_point.x, stage_point.y)
  pen.scale(ground_scale.x, ground_scale.y)

  pen.fill_style = "#fff6d8a0"
  pen.begin_path()
  pen.arc(0, 0, paddle.reach, 0, tau)
  pen.fill()

  // The shadows are all one path, so they're no darker where they overlap.
  pen.fill_style = "#8a5f4860"
  pen.begin_path()
  for body in crowd {
    shadow = shadow_of(body, paddle) else continue
    (first, last) = (shadow.bearing - shadow.spread, shadow.bearing + shadow.spread)
    pen.move_to(shadow.near * first.cos(), shadow.near * first.sin())
    for quarter in 0..=4 {
      angle = first + (last - first) * F64(quarter) / 4.0
      far = shadow.end_toward(angle, paddle)
      pen.line_to(far * angle.cos(), far * angle.sin())
    }

    pen.arc(0, 0, shadow.near, last, first, counterclockwise: true)
  }

  pen.fill()
  pen.restore()
}

// A wedge of ground. Its angles and distances are measured from the stage.
data Shadow { bearing: F64, spread: F64, near: F64, far: F64 }

fn Shadow.end_toward(self, angle: F64, paddle: Paddle) -> F64 {
  min(@far * (angle - @bearing).cos(), F64(paddle.reach))
}

fn shadow_of(body: Body, paddle: Paddle) -> Shadow? {
  eyes = adult_height - forehead
  (x, y) = (F64(body.at.x), F64(body.at.y))
  near = x.hypot(y)
  if body.height <= eyes or near >= F64(paddle.reach) { return none }

  // The shadow ends where a ray that grazes this head has come down to the level of the eyes.
  far = near * F64(paddle.lift - eyes) / F64(paddle.lift - body.height)
  Shadow { bearing: y.atan2(x), spread: (F64(body_radius) / near).asin(), near, far }
}
