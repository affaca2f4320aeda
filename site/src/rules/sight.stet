// Who can see the cone. Lengths are whole centimeters, so every answer is exact.
import json { Json }

// Nothing on the promenade is 100 meters away, and so no product below can overflow.
pub type Length = Int where -10_000 <= it <= 10_000

// A place on the ground. Tricks happen above (0, 0), x runs along the shore and y runs inland.
pub data Spot { x: Length, y: Length }

pub const stage = Spot { x: 0, y: 0 }

pub fn Spot.is_within(self, distance: Int, other: Spot) -> Bool {
  (dx, dy) = (@x - other.x, @y - other.y)
  dx * dx + dy * dy <= distance * distance
}

// A trick can be made out from `reach` away, and is done at a height of `lift`.
pub table Paddle | title: Str        | reach: Int | lift: Int {
  short          | "Short paddle"    | 560        | 180
  long           | "Long paddle"     | 680        | 195
  grand          | "Master's paddle" | 800        | 215
  mast           | "The Flagpole"    | 940        | 250
}

pub Paddle is Json

pub const body_radius = 26
pub const forehead = 15

pub data Body { at: Spot, height: Length }

pub type Sight = clear | blocked | too_far

// Whether this body cuts the straight line from the cone to the viewer's eyes.
pub fn Body.blocks(self, viewer: Body, paddle: Paddle) -> Bool {
  // `along` and `aside` place this body against that line. They and `whole` are all multiplied by
  // the line's length, which saves taking a square root.
  whole = viewer.at.x * viewer.at.x + viewer.at.y * viewer.at.y
  along = @at.x * viewer.at.x + @at.y * viewer.at.y
  aside = @at.x * viewer.at.y - @at.y * viewer.at.x
  eyes = viewer.height - forehead

  0 < along < whole
    and aside * aside < body_radius * body_radius * whole
    and (paddle.lift - @height) * whole < (paddle.lift - eyes) * along
}

pub fn sight_of(viewer: Body, paddle: Paddle, crowd: [Body]) -> Sight {
  claim (result == :too_far)
    == (viewer.at.x * viewer.at.x + viewer.at.y * viewer.at.y > paddle.reach * paddle.reach)
  claim if result != :too_far {
    (result == :blocked) == any other in crowd { other.blocks(viewer, paddle) }
  }

  if not viewer.at.is_within(paddle.reach, stage) { return :too_far }
  if crowd.any(other => other.blocks(viewer, paddle)) { :blocked } else { :clear }
}

// This is why a spectator can be left in the crowd that their own sight is tested against.
pub proof fn nobody_blocks_themselves(body: Body, paddle: Paddle) {
  claim not body.blocks(body, paddle)
}

// Two people stand on one straight line from the stage, `near` and `far` steps along it. The nearer
// hides the cone just if their head is above the ray from it to the other's eyes.
pub proof fn a_head_in_the_way_blocks(
  viewer: Body,
  other: Body,
  paddle: Paddle,
  step: Spot,
  near: Int,
  far: Int,
) {
  require step != stage and 0 < near < far
  require other.at.x == near * step.x and other.at.y == near * step.y
  require viewer.at.x == far * step.x and viewer.at.y == far * step.y

  claim other.blocks(viewer, paddle)
    == (other.height * far > paddle.lift * (far - near) + (viewer.height - forehead) * near)
  claim not viewer.blocks(other, paddle)
}

pub proof fn anyone_sees_over_a_lower_head(viewer: Body, other: Body, paddle: Paddle) {
  require other.height <= viewer.height - forehead and other.height <= paddle.lift

  claim not other.blocks(viewer, paddle)
}

// Money spent on a paddle never costs anyone their view.
pub proof fn a_longer_paddle_hides_nothing(
  viewer: Body,
  other: Body,
  crowd: [Body],
  shorter: Paddle,
  longer: Paddle,
) {
  require Int(shorter) < Int(longer)

  claim shorter.reach < longer.reach
  claim if other.blocks(viewer, longer) { other.blocks(viewer, shorter) }
  claim if sight_of(viewer, shorter, crowd) == :clear { sight_of(viewer, longer, crowd) == :clear }
}
