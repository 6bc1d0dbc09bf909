// What a cage is made of. Lengths are whole hundredths of a millimeter, so that whether a berry
// touches the sugar is decided without any rounding.
import json { Json }
import vectors { Vec3, vec3 }

pub const units_per_mm = 100.0
pub const dome_radius_mm = 60.0
pub const aim_length = 6_000_000

pub type Coordinate = Int where -6000 <= it <= 6000
pub type AimCoordinate = Int where -aim_length <= it <= aim_length
pub type BeadRadius = Int where 1 <= it <= 300

// The origin is the middle of the dome's base, and z points up.
pub data Point { x: Coordinate, y: Coordinate, z: Coordinate }

// A place on a berry's line. It's a thousand times as far out as the dome, since rounding a point
// of the dome could turn the line enough to cost a berry its last tenth.
pub data Aim { x: AimCoordinate, y: AimCoordinate, z: AimCoordinate }
pub Aim is Json

// A strand is a chain of small balls of sugar, each of which overlaps the next.
pub data Bead { center: Point, radius: BeadRadius }
pub data Strand { beads: List<Bead> }

pub fn all_beads(strands: [Strand]) -> List<Bead> { strands.flat_map(strand => strand.beads) }

pub fn Point.dot(self, other: Point) -> Int { @x * other.x + @y * other.y + @z * other.z }

// The point of the dome that lies in a direction, which has a length of 1.
pub fn Point.toward(direction: Vec3<F64>) -> Point {
  Point { x: coordinate(direction.x), y: coordinate(direction.y), z: coordinate(direction.z) }
}

fn coordinate(share: F64) -> Coordinate {
  (share * dome_radius_mm * units_per_mm).round().to_int_clamped(-6000, 6000)
}

// The same point, on a dome whose radius is 1.
pub fn Point.direction(self) -> Vec3<F64> {
  vec3(F64(@x), F64(@y), F64(@z)) / (dome_radius_mm * units_per_mm)
}

pub fn Aim.toward(direction: Vec3<F64>) -> Aim {
  Aim {
    x: aim_coordinate(direction.x),
    y: aim_coordinate(direction.y),
    z: aim_coordinate(direction.z),
  }
}

fn aim_coordinate(share: F64) -> AimCoordinate {
  (share * F64(aim_length)).round().to_int_clamped(-aim_length, aim_length)
}

pub fn Aim.at(point: Point) -> Aim {
  Aim { x: point.x * 1000, y: point.y * 1000, z: point.z * 1000 }
}

pub fn Aim.direction(self) -> Vec3<F64> { vec3(F64(@x), F64(@y), F64(@z)).normalize_or_zero() }

pub fn Aim.dot(self, point: Point) -> Int { @x * point.x + @y * point.y + @z * point.z }

pub fn Aim.squared_length(self) -> Int { @x * @x + @y * @y + @z * @z }

pub fn Bead.new(direction: Vec3<F64>, radius_mm: F64) -> Bead {
  radius = (radius_mm * units_per_mm).round().to_int_clamped(1, 300)
  Bead { center: Point.toward(direction), radius }
}

pub fn Bead.radius_mm(self) -> F64 { F64(@radius) / units_per_mm }
