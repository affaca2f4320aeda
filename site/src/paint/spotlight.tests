import ../rules/sight { Spot, sight_of }

test "a shadow is drawn just where the rules say that the view is blocked" {
  paddle = Paddle.all[each(0..4)]
  body = Body { at: Spot { x: each(-250, 0, 130), y: 290 }, height: each(175, 120) }
  for x in -900..900 by 13 {
    for y in 0..900 by 13 {
      viewer = Body { at: Spot { x, y }, height: adult_height }
      if viewer.at.is_within(2 * body_radius, body.at) { continue }
      is_shaded = shadow_of(body, paddle) is some(shadow)
        and shadow.near < F64(x).hypot(F64(y)) <= shadow.end_toward(F64(y).atan2(F64(x)), paddle)
        and (F64(y).atan2(F64(x)) - shadow.bearing).abs() < shadow.spread
      expect is_shaded == (sight_of(viewer, paddle, [body]) == :blocked)
    }
  }
}
