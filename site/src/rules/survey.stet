// Works out the openings among some strands, and the widest berry that each of them admits.
import vectors { Vec3 }
import ./fit { Width, max_width }
import ./patches { Patches }
import ./roomiest { Obstacle }
import ./sugar { Bead, Point }

// A chink that wouldn't pass a berry of 1 mm doesn't count as an opening.
const narrowest = 10

// `aim` is in line with the roomiest spot, and `width` is the widest berry that passes there.
pub data Opening { patch: Int, aim: Point, width: Width, area_mm2: F64, outline: List<Vec3<F64>> }

// Where the berry's line crosses the dome.
pub fn Opening.spot(self) -> Vec3<F64> { @aim.direction().normalize_or_zero() }

pub spec fn is_measured(opening: Opening, beads: [Bead]) -> Bool {
  every width in 1..=max_width {
    fit.passes(beads, opening.aim, width) == (width <= opening.width)
  }
}

// The widest opening comes first.
pub fn openings(beads: [Bead], dome: Patches) -> List<Opening> {
  claim every opening in result { is_measured(opening, beads) }
  claim every later in 0..result.size {
    every earlier in 0..later { result[earlier].width >= result[later].width }
  }

  obstacles = beads.map(bead => Obstacle(bead))
  var found = List<Opening>()
  for number, patch in dome.all {
    aim = Point.in_line_with(roomiest.spot(dome, number, obstacles, :survey) else continue)
    width = fit.widest_berry(beads, aim)
    if width < narrowest { continue }
    found.push(Opening {
      patch: number,
      aim,
      width,
      area_mm2: patch.area_mm2,
      outline: patch.outline,
    })
  }

  found.sort_by(opening => -opening.width)
  found
}
