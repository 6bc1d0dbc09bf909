// Works out the openings among some strands, and the widest berry that each of them admits.
import vectors { Vec3 }
import ./chart
import ./fit { Width, max_width }
import ./patches { Patches }
import ./roomiest { Obstacle }
import ./sugar { Aim, Bead }

// A chink that wouldn't pass a berry of 1 mm doesn't count as an opening.
const narrowest = 10

// `aim` is in line with the roomiest spot, and `width` is the widest berry that passes there.
pub data Opening { patch: Int, aim: Aim, width: Width, area_mm2: F64, outline: List<Vec3<F64>> }

// Where the berry's line crosses the dome.
pub fn Opening.spot(self) -> Vec3<F64> { @aim.direction() }

pub spec fn is_measured(opening: Opening, beads: [Bead]) -> Bool {
  every width in 1..=max_width {
    fit.passes(beads, opening.aim, width) == (width <= opening.width)
  }
}

// The opening's patch holds its spot, and gives it its outline.
pub spec fn is_in_its_patch(opening: Opening, patches: Patches) -> Bool {
  patches.at(chart.flatten(opening.spot())) == opening.patch
    and patches.all.get(opening.patch) is some(patch)
    and identical(opening.outline, patch.outline)
}

pub spec fn share_no_patch(found: [Opening]) -> Bool {
  every a in 0..found.size {
    every b in 0..found.size { a == b or found[a].patch != found[b].patch }
  }
}

// The widest opening comes first.
pub fn openings(beads: [Bead], patches: Patches) -> List<Opening> {
  claim every opening in result { is_measured(opening, beads) }
  claim every opening in result { is_in_its_patch(opening, patches) }
  claim share_no_patch(result)
  claim every later in 0..result.size {
    every earlier in 0..later { result[earlier].width >= result[later].width }
  }

  // No patch is left out, unless it's a chink.
  claim every patch in 0..patches.all.size {
    measure(beads, beads.map(bead => Obstacle(bead)), patches, patch) is none
      or any opening in result { opening.patch == patch }
  }

  obstacles = beads.map(bead => Obstacle(bead))
  var found = List<Opening>()
  for number in 0..patches.all.size {
    invariant every opening in found { opening.patch < number }
    invariant share_no_patch(found)

    if measure(beads, obstacles, patches, number) is some(opening) { found.push(opening) }
  }

  found.sort_by(opening => -opening.width)
  found
}

// It's none only for a chink, where the search finds no spot that would pass 1 mm.
fn measure(beads: [Bead], obstacles: [Obstacle], patches: Patches, patch: Int) -> Opening? {
  require 0 <= patch < patches.all.size
  claim (result is not none)
    == (roomiest.spot(patches, patch, obstacles, :survey) is some(spot)
      and fit.passes(beads, Aim.toward(spot), 10))
  claim if result is some(opening) {
    opening.patch == patch and is_measured(opening, beads) and is_in_its_patch(opening, patches)
  }

  aim = Aim.toward(try roomiest.spot(patches, patch, obstacles, :survey))
  width = fit.widest_berry(beads, aim)
  if width < narrowest { return none }
  shape = patches.all[patch]
  opening = Opening { patch, aim, width, area_mm2: shape.area_mm2, outline: shape.outline }
  if patches.at(chart.flatten(opening.spot())) != patch {
    panic("a spot with so much room can't be rounded out of its patch")
  }

  opening
}
