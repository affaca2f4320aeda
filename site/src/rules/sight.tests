fn adult(x: Int, y: Int) -> Body { Body { at: Spot { x, y }, height: 175 } }
fn child(x: Int, y: Int) -> Body { Body { at: Spot { x, y }, height: 120 } }

test "a trick carries just as far as the paddle's reach" {
  expect sight_of(adult(0, 560), :short, []) == :clear
  expect sight_of(adult(0, 561), :short, []) == :too_far
  expect sight_of(adult(-400, 400), :short, []) == :too_far
  expect sight_of(adult(-400, 400), :long, []) == :clear
}

test "only someone in front blocks the view" {
  expect sight_of(adult(0, 400), :short, [adult(0, 300)]) == :blocked
  expect sight_of(adult(0, 400), :short, [adult(25, 300)]) == :blocked
  expect sight_of(adult(0, 400), :short, [adult(26, 300)]) == :clear
  expect sight_of(adult(0, 400), :short, [adult(0, 450), adult(0, -100), adult(0, 400)]) == :clear
}

test "adults see over children, and a high cone shows over adults" {
  expect sight_of(adult(0, 400), :short, [child(0, 300)]) == :clear
  expect sight_of(adult(0, 400), :mast, [adult(0, 300)]) == :clear
  expect sight_of(child(0, 400), :mast, [adult(0, 300)]) == :blocked
}

type Across = Int where -940 <= it <= 940
type Inland = Int where 1 <= it <= 940
type Nudge = Int where -40 <= it <= 40
type Percent = Int where 0 <= it <= 120
type Height = Int where 90 <= it <= 200

// The other body is put near the line of sight, where the answer could go either way.
test "blocking agrees with trigonometry" (
  x: Across,
  y: Inland,
  share: Percent,
  nudge: Nudge,
  heights: (Height, Height),
  paddle: Paddle,
) {
  viewer = Body { at: Spot { x, y }, height: heights.0 }
  other = Body { at: Spot { x: x * share / 100 + nudge, y: y * share / 100 }, height: heights.1 }

  angle = F64(other.at.y).atan2(F64(other.at.x)) - F64(y).atan2(F64(x))
  distance = F64(other.at.x).hypot(F64(other.at.y))
  part = distance * angle.cos() / F64(x).hypot(F64(y))
  ray_height = F64(paddle.lift) + F64(viewer.height - 15 - paddle.lift) * part
  margins = [
    part,
    1.0 - part,
    26.0 - (distance * angle.sin()).abs(),
    F64(other.height) - ray_height,
  ]

  if margins.all(margin => margin > 0.000001) { expect other.blocks(viewer, paddle) }
  if margins.any(margin => margin < -0.000001) { expect not other.blocks(viewer, paddle) }
}
