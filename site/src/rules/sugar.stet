// What a cage is made of. Lengths are whole hundredths of a millimeter, so that whether a berry
// touches the sugar is decided without any rounding.
import vectors { Vec3, vec3 }

pub const units_per_mm = 100.0
pub const dome_radius_mm = 60.0

pub type Coordinate = Int where -6000 <= it <= 6000
pub type BeadRadius = Int where 1 <= it <= 300

// The origin is the middle of the dome's base, and z points up.
pub data Point { x: Coordinate, y: Coordinate, z: Coordinate }

// A strand is a chain of small balls of sugar, each of which overlaps the next.
pub data Bead { center: Point, radius: BeadRadius }
pub data Strand { beads: List<Bead> }

pub fn all_beads(strands: [Strand]) -> List<Bead> { strands.flat_map(strand => strand.beads) }

pub fn Point.dot(self, other: Point) -> Int { @x * other.x + @y * other.y + @z * other.z }

// The point of the dome that lies in a direction, which has a length of 1.
pub fn Point.toward(direction: Vec3<F64>) -> Point {
  Point { x: coordinate(direction.x), y: coordinate(direction.y), z: coordinate(direction.z) }
}

// Rounding a point of the dome can turn its line enough to cost a berry its last tenth. So this
// looks inside the dome too, for the point whose line from the middle is truest to the direction.
pub fn Point.in_line_with(direction: Vec3<F64>) -> Point {
  var truest = direction, least_error = F64.infinity()
  for length in reverse 3000..=6000 {
    exact = direction * F64(length)
    error = exact.map(F64.round).cross(direction).length_squared() / F64(length * length)
    if error < least_error {
      truest = exact / (dome_radius_mm * units_per_mm)
      least_error = error
    }
  }

  Point.toward(truest)
}

fn coordinate(share: F64) -> Coordinate {
  (share * dome_radius_mm * units_per_mm).round().to_int_clamped(-6000, 6000)
}

// The same point, on a dome whose radius is 1.
pub fn Point.direction(self) -> Vec3<F64> {
  vec3(F64(@x), F64(@y), F64(@z)) / (dome_radius_mm * units_per_mm)
}

pub fn Bead.new(direction: Vec3<F64>, radius_mm: F64) -> Bead {
  radius = (radius_mm * units_per_mm).round().to_int_clamped(1, 300)
  Bead { center: Point.toward(direction), radius }
}

pub fn Bead.radius_mm(self) -> F64 { F64(@radius) / units_per_mm }
