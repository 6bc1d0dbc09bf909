// How the dome is seen. There's no perspective, so a millimeter that faces the player is the same
// size all over the picture, and a berry beside the cage can be compared with any gap in it.
import math { pi, tau }
import vectors { Vec2, Vec3, vec2, vec3 }
import ../rules/sugar { dome_radius_mm }

// The picture is laid out at this size, and then scaled to fit its canvas.
pub const picture_width = 1000.0
pub const picture_height = 880.0
pub const dome_size = 345.0
pub const per_mm = dome_size / dome_radius_mm

// The eye is `round` radians round the dome, and `up` radians above the plate.
pub data Camera { round: F64, up: F64 }

pub fn Camera.facing(direction: Vec3<F64>) -> Camera {
  Camera { round: direction.y.atan2(direction.x), up: direction.z.atan2(direction.xy().length()) }
}

// The camera that's a share of the way to `goal`, going the shorter way round.
pub fn Camera.toward(self, goal: Camera, share: F64) -> Camera {
  swing = (goal.round - @round + pi).floor_mod(tau) - pi
  Camera { round: @round + swing * share, up: @up + (goal.up - @up) * share }
}

// A camera's axes, and where the middle of the dome's base is in the picture.
pub data Lens { right: Vec3<F64>, down: Vec3<F64>, eye: Vec3<F64>, center: Vec2<F64> }

pub fn Camera.lens(self) -> Lens {
  eye = vec3(@round.cos() * @up.cos(), @round.sin() * @up.cos(), @up.sin())
  right = vec3(-@round.sin(), @round.cos(), 0.0)

  // From low down the dome is all above its base, so the base moves down to keep it centered.
  Lens { right, down: right.cross(eye), eye, center: vec2(470.0, 560.0 - 145.0 * @up.sin()) }
}

// Points are on a dome whose radius is 1.
pub fn Lens.project(self, point: Vec3<F64>) -> Vec2<F64> {
  vec2(@center.x + point.dot(@right) * dome_size, @center.y + point.dot(@down) * dome_size)
}

// It's 1 where the dome faces the eye, 0 at its outline, and negative round the back.
pub fn Lens.nearness(self, point: Vec3<F64>) -> F64 { point.dot(@eye) }

// The point on the near side of the dome that shows at a place in the picture.
pub fn Lens.point_at(self, place: Vec2<F64>) -> Vec3<F64>? {
  flat = (place - @center) / dome_size
  if flat.length_squared() > 1.0 { return none }
  point = @right * flat.x + @down * flat.y + @eye * (1.0 - flat.length_squared()).sqrt()
  if point.z >= 0.0 { point } else { none }
}
