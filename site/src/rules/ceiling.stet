// Makes sure that a berry passes nowhere on the dome, without trusting the patches or the search.
// It cuts the dome into triangles, until each has one bead that stops the berry at all three of its
// corners. shadow.stet proves that the same bead then stops it everywhere between them.
import vectors { Vec3, vec3 }
import ./fit { Width, blocks }
import ./roomiest { Obstacle }
import ./shadow { Ray, a_shadow_has_no_holes, shades }
import ./sugar { Aim, Bead, aim_length, dome_radius_mm }

// The first corners are this far out, so that a side can be halved 30 times with no rounding.
const far = 1 << 30

type Reach = Int where -far <= it <= far
type Corner { x: Reach, y: Reach, z: Reach }

// The side from `a` to `b` is the next to be halved.
type Triangle { a: Corner, b: Corner, c: Corner }

const top = Corner { x: 0, y: 0, z: far }
const east = Corner { x: far, y: 0, z: 0 }
const north = Corner { x: 0, y: far, z: 0 }
const west = Corner { x: -far, y: 0, z: 0 }
const south = Corner { x: 0, y: -far, z: 0 }

// It may also be false if the berry is stopped by too little to tell.
pub fn passes_nowhere(beads: [Bead], width: Width) -> Bool {
  claim if result {
    every aim: Aim {
      if aim.z > 0 { not fit.passes(beads, aim, width) }
    }
  }

  prove every aim: Aim {
    if aim.z > 0 {
      quarter(if aim.x < 0 { west } else { east }, if aim.y < 0 { south } else { north })
        .holds(aim, aim.x.abs(), aim.y.abs(), aim.z)
    }
  }

  quarter(east, north).is_closed(beads, width)
    and quarter(east, south).is_closed(beads, width)
    and quarter(west, north).is_closed(beads, width)
    and quarter(west, south).is_closed(beads, width)
}

fn quarter(a: Corner, b: Corner) -> Triangle { Triangle { a, b, c: top } }

// Whether the aim is in line with a mix of the corners, in these parts.
spec fn Triangle.holds(self, aim: Aim, a: Int, b: Int, c: Int) -> Bool {
  a >= 0
    and b >= 0
    and c >= 0
    and 0 < a + b + c <= 3 * aim_length
    and a * @a.x + b * @b.x + c * @c.x == far * aim.x
    and a * @a.y + b * @b.y + c * @c.y == far * aim.y
    and a * @a.z + b * @b.z + c * @c.z == far * aim.z
}

fn Triangle.is_closed(self, beads: [Bead], width: Width) -> Bool {
  claim if result {
    every aim: Aim, a: Int, b: Int, c: Int {
      if @holds(aim, a, b, c) {
        any bead in beads { blocks(bead, aim, width) }
      }
    }
  }

  // Floats only choose which beads to try.
  corners = [@a, @b, @c].map(Corner.direction)
  middle = (corners[0] + corners[1] + corners[2]).normalize_or_zero()
  nearest = beads.min_by(bead => Obstacle(bead).room_at(middle)) else return false
  if stops(nearest, width, @a) and stops(nearest, width, @b) and stops(nearest, width, @c) {
    prove every aim: Aim, a: Int, b: Int, c: Int {
      if @holds(aim, a, b, c) { blocks(nearest, aim, width) }
    } by {
      a_shadow_has_no_holes(nearest, width, @a.ray(), @b.ray(), @c.ray(), a, b, c, aim, far)
    }

    return true
  }

  spread = corners.map(corner => (corner - middle).length()).max() else panic("there are three")
  furthest = Obstacle(nearest).room_at(middle) + 2.0 * spread * dome_radius_mm
  near = beads.filter(bead => Obstacle(bead).room_at(middle) <= furthest)
  cut = halfway(@a, @b) else return false
  first = Triangle { a: @c, b: @a, c: cut }
  second = Triangle { a: @b, b: @c, c: cut }
  prove every aim: Aim, a: Int, b: Int, c: Int {
    if @holds(aim, a, b, c) {
      if a >= b { first.holds(aim, c, a - b, 2 * b) } else { second.holds(aim, b - a, c, 2 * a) }
    }
  }

  first.is_closed(near, width) and second.is_closed(near, width)
}

fn halfway(a: Corner, b: Corner) -> Corner? {
  if (a.x + b.x) % 2 != 0 or (a.y + b.y) % 2 != 0 or (a.z + b.z) % 2 != 0 { return none }
  Corner { x: (a.x + b.x) / 2, y: (a.y + b.y) / 2, z: (a.z + b.z) / 2 }
}

fn stops(bead: Bead, width: Width, corner: Corner) -> Bool {
  claim result == shades(bead, width, corner.ray())

  radii = width * 5 + bead.radius
  spare = bead.center.dot(bead.center) - radii * radii
  along = bead.center.x * corner.x + bead.center.y * corner.y + bead.center.z * corner.z
  squared_length = corner.x * corner.x + corner.y * corner.y + corner.z * corner.z
  along > 0 and i128(spare) * squared_length < i128(along) * along
}

fn Corner.direction(self) -> Vec3<F64> { vec3(F64(@x), F64(@y), F64(@z)).normalize_or_zero() }

spec fn Corner.ray(self) -> Ray { Ray { x: @x, y: @y, z: @z } }
