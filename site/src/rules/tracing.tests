// A slow second opinion on which places share a gap, which uses neither the chart nor the patches.
// It draws a line between every two beads that touch, and floods what those lines enclose. Its map
// is the dome as seen from the bottom of its sphere, with cells from 0.1 to 0.2 mm wide.
import vectors { Vec3, vec2, vec3 }
import ./sugar { Bead }

const side = 1240
const cells_to_rim = 600.0
const wall = -1
const blank = 0

pub type Tracing { regions: List<Int> }

// Two beads count as touching if there's no more than `slack_mm` between them.
pub fn Tracing.new(beads: [Bead], slack_mm: F64) -> Tracing {
  var regions = List.filled(side * side, blank)
  balls = beads
    .map(bead => (bead.center.direction(), bead.radius_mm()))
    .sorted_by(((center, _)) => center.x.ordered_bits())
  for i, (center, radius) in balls {
    for (other, other_radius) in balls[i + 1..] {
      if (other.x - center.x) * 60.0 > 6.0 + slack_mm { break }
      if (other - center).length() * 60.0 > radius + other_radius + slack_mm { continue }
      for step in 0..=60 { regions[cell_at(center.mix(other, F64(step) / 60.0))] = wall }
    }
  }

  for cell in 0..regions.size {
    if regions[cell] == blank { flood(edit regions, cell) }
  }

  Tracing { regions }
}

pub fn Tracing.region_at(self, direction: Vec3<F64>) -> Int { @regions[cell_at(direction)] }

// Places all over the dome, at most 0.4 mm apart, that have this much room on every side.
pub fn open_places(beads: [Bead], room_mm: F64) -> List<Vec3<F64>> {
  var is_open = List.filled_by(
    side * side,
    cell => cell % 2 == 0 and cell / side % 2 == 0 and lift(cell).z > 0.0,
  )
  for bead in beads {
    center = bead.center.direction()
    reach_mm = bead.radius_mm() + room_mm
    reach = (reach_mm * 11.0).to_int_clamped() + 1
    middle = cell_at(center)
    for row in -reach..=reach {
      for cell in middle + row * side - reach..=middle + row * side + reach {
        if is_open.get(cell) != true { continue }
        if (lift(cell) - center).length() * 60.0 < reach_mm { is_open[cell] = false }
      }
    }
  }

  var places = List<Vec3<F64>>()
  for cell in 0..is_open.size {
    if is_open[cell] { places.push(lift(cell)) }
  }

  places
}

fn flood(edit regions: [Int], start: Int) {
  var waiting: List<Int> = [start]
  while waiting.pop() is some(cell) {
    if regions.get(cell) != blank { continue }
    regions[cell] = start + 1
    waiting.extend([cell - 1, cell + 1, cell - side, cell + side])
  }
}

fn cell_at(direction: Vec3<F64>) -> Int {
  place = direction.xy() / (1.0 + direction.z) * cells_to_rim
  (place.y.round().to_int_clamped() + side / 2) * side + place.x.round().to_int_clamped() + side / 2
}

fn lift(cell: Int) -> Vec3<F64> {
  place = vec2(F64(cell % side - side / 2), F64(cell / side - side / 2)) / cells_to_rim
  vec3(2.0 * place.x, 2.0 * place.y, 1.0 - place.length_squared()) / (1.0 + place.length_squared())
}
