// The promenade's layout, and where one step takes someone.
import ./person { Person }
import ./sight { Body, Spot, body_radius, stage }

// People come and go at x = ±edge, and stroll between these two values of y.
pub const edge = 940
pub const nearest_lane = 200
pub const farthest_lane = 880

pub const counter = Spot { x: 120, y: 20 }
pub const longest_line = 10

const elbow_room = 2 * body_radius + 6
const front_row = 280

// The line runs along the sea wall, where it's in nobody's way.
pub fn place_in_line(place: Int) -> Spot { Spot { x: 230 + 60 * place, y: 0 } }

pub fn step_toward(from: Spot, to: Spot, pace: Int) -> Spot {
  (dx, dy) = (to.x - from.x, to.y - from.y)
  distance = (dx * dx + dy * dy).isqrt()
  if distance <= max(pace, 0) { return to }
  Spot { x: from.x + dx * pace / distance, y: from.y + dy * pace / distance }
}

// Walks on along the promenade, and steers around any spectator who's just ahead.
pub fn stroll(from: Spot, person: Person, crowd: [Body]) -> Spot {
  if from.y < nearest_lane {
    return Spot { x: from.x + person.direction() * person.pace / 2, y: from.y + person.pace }
  }

  ahead = Spot { x: from.x + person.direction() * elbow_room, y: from.y }
  swerve = match crowd.first_where(body => body.at.is_within(elbow_room, ahead)) {
    some(body) => if body.at.y > from.y { -9 } else { 9 }
    none => 0
  }

  Spot {
    x: from.x + person.direction() * person.pace,
    y: (from.y + swerve).clamp(nearest_lane, farthest_lane),
  }
}

// Strolls until the end of the line is near, so as not to cut through the stall.
pub fn step_to_line(from: Spot, person: Person, waiting: Int) -> Spot {
  end = place_in_line(waiting)
  target = if from.x < counter.x { Spot { x: end.x, y: nearest_lane } } else { end }
  step_toward(from, target, person.pace + 6)
}

// A spectator makes room for a neighbor, and one who has just stopped edges closer to the show.
pub fn shuffle(from: Spot, crowd: [Body], is_edging_closer: Bool) -> Spot {
  neighbor = crowd.first_where(body => body.at != from and body.at.is_within(elbow_room, from))
  if neighbor is some(body) { return step_toward(from, body.at, -5) }
  if is_edging_closer and not from.is_within(front_row, stage) {
    return step_toward(from, stage, 6)
  }

  from
}
