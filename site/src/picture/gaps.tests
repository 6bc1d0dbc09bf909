import math { pi }
import vectors { vec2 }
import ../rules/cook
import ../rules/recipe { Recipe }
import ./camera { Camera, per_mm }
import ./polygons { covers }

// How far a place in the picture is from the near strands, or from the dome's outline.
fn clearance_mm(cage: Cage, lens: Lens, place: Vec2<F64>) -> F64 {
  var least = ((place - lens.center).length() - dome_size).abs() / per_mm
  for bead in cage.beads {
    center = bead.center.direction()
    if lens.nearness(center) < 0.0 { continue }
    least = min(least, (lens.project(center) - place).length() / per_mm - bead.radius_mm())
  }

  least
}

test "an opening's pane covers just the places that pick it, to within 0.4 mm of the sugar" {
  set_time_limit(120s)
  cage = cook.make_cage(each(Recipe.all), 123)
  (round, up) = each((0.7, 0.1), (2.9, 0.42), (-1.2, 1.0), (4.0, pi / 2.0))
  lens = Camera { round, up }.lens()
  panes = cage.openings.map(opening => pane(lens, opening))
  var seen = Set<Int>()
  for y in 50..790 by 5 {
    for x in 110..830 by 5 {
      place = vec2(F64(x), F64(y))
      painted = panes.count(polygon => covers(polygon, place))
      if lens.point_at(place) is some(point) and cage.opening_at(point) is some(picked) {
        seen.add(picked)
        expect (painted == 1 and covers(panes[picked], place))
          or clearance_mm(cage, lens, place) < 0.4
      } else {
        expect painted == 0 or clearance_mm(cage, lens, place) < 0.4
      }
    }
  }

  expect seen.size > cage.openings.size / 3
}
