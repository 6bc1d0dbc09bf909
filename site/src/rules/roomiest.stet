// Finds the spot in a patch where a berry has the most room. It covers the patch with squares, and
// keeps quartering those that could still hold a better spot than the best so far. This only
// proposes where to aim, and fit.stet decides what passes there.
import vectors { Vec2, Vec3, vec2 }
import ./chart
import ./patches { Patches, cell_mm }
import ./sugar { Bead, dome_radius_mm }

// How far short of the most room a search may stop.
pub table Care | tolerance_mm: F64 {
  glance       | 0.02
  survey       | 0.00001
}

// No square is searched for less room than this, or the search of a chink would hardly end.
const least_room_mm = cell_mm + 0.02

// Only a gap as wide as the dome has so flat a peak that this many squares could hold it.
const most_squares = 50_000

const quarters = [vec2(-1.0, -1.0), vec2(1.0, -1.0), vec2(-1.0, 1.0), vec2(1.0, 1.0)]

// A bead, in the form that's quickest to measure from.
pub type Obstacle { center: Vec3<F64>, squared_length: F64, radius_mm: F64 }

pub fn Obstacle.new(bead: Bead) -> Obstacle {
  center = bead.center.direction()
  Obstacle { center, squared_length: center.length_squared(), radius_mm: bead.radius_mm() }
}

// The radius of the berry that would just graze this obstacle. It's negative inside the sugar.
pub fn Obstacle.room_at(self, aim: Vec3<F64>) -> F64 {
  along = max(0.0, @center.dot(aim))
  max(0.0, @squared_length - along * along).sqrt() * dome_radius_mm - @radius_mm
}

// `room` is measured at the center, and `near` has each obstacle that's nearest to some part of it.
type Square { center: Vec2<F64>, half_side: F64, room: F64, near: List<Obstacle> }

fn Square.new(center: Vec2<F64>, half_side: F64, obstacles: [Obstacle]) -> Square {
  aim = chart.lift(center)
  var room = dome_radius_mm
  for obstacle in obstacles { room = min(room, obstacle.room_at(aim)) }

  furthest = room + 2.0 * to_corner(half_side)
  near = obstacles.filter(obstacle => obstacle.room_at(aim) <= furthest)
  Square { center, half_side, room, near }
}

fn to_corner(half_side: F64) -> F64 { half_side * (2.0).sqrt() }

fn Square.split(self) -> List<Square> {
  half = @half_side / 2.0
  quarters.map(quarter => Square(@center + quarter * half, half, @near))
}

// Room changes no faster than the aim moves. From a center that's outside the patch, the way in
// leads through a solid cell, where there's hardly any.
fn Square.most_room(self, is_in_patch: Bool) -> F64 {
  to_corner(@half_side) + (if is_in_patch { @room } else { min(@room, cell_mm) })
}

fn square_around(outline: [Vec3<F64>], obstacles: [Obstacle]) -> Square {
  var low = chart.flatten(outline[0]), high = low
  for direction in outline {
    low = low.min(chart.flatten(direction))
    high = high.max(chart.flatten(direction))
  }

  Square((low + high) / 2.0, (high - low).max_abs_component() / 2.0 + cell_mm, obstacles)
}

// It's none if the patch is a mere chink, with no more room than a cell of the grid.
pub fn spot(patches: Patches, patch: Int, obstacles: [Obstacle], care: Care) -> Vec3<F64>? {
  var best: Vec2<F64>? = none, best_room = cell_mm
  var squares: List<Square> = [square_around(patches.all[patch].outline, obstacles)]
  while 0 < squares.size <= most_squares {
    for square in squares {
      if square.room > best_room and patches.at(square.center) == patch {
        best = square.center
        best_room = square.room
      }
    }

    to_beat = max(best_room + care.tolerance_mm, least_room_mm)
    squares.retain(square => square.most_room(patches.at(square.center) == patch) > to_beat)
    squares.retain(square => patches.reaches(patch, square.center, square.half_side))
    squares = squares.flat_map(square => square.split())
  }

  chart.lift(try best)
}
