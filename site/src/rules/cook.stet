// The cook spins cage after cage, and melts them down until one makes a good puzzle.
import random
import ./cage { Cage }
import ./fit
import ./patches { Patches }
import ./recipe { Recipe }
import ./roomiest { Obstacle }
import ./sugar { Aim, Bead, Point }

const patches_in_a_glance = 5

// The same seed always gives the same cage.
pub fn make_cage(recipe: Recipe, seed: Int) -> Cage {
  var rng = random.stream(seed, Int(recipe))
  loop {
    strands = recipe.spin(edit rng)
    if not looks_promising(sugar.all_beads(strands)) { continue }
    if Cage.offer(strands) is some(offered) { return offered }
  }
}

// A glance at the patches with the most area spares most cages a full survey. It also weeds out
// the easy ones, where the winner is far ahead and has the most area too.
fn looks_promising(beads: [Bead]) -> Bool {
  patches = Patches(beads)
  obstacles = beads.map(bead => Obstacle(bead))
  var largest = List.filled_by(patches.all.size, i => i).sorted_by(i => -patches.all[i].area_mm2)
  largest.truncate(patches_in_a_glance)
  widths = largest
    .filter_map(patch => roomiest.spot(patches, patch, obstacles, :glance))
    .map(spot => fit.widest_berry(beads, Aim.at(Point.toward(spot))))
  [.., runner_up, best] = widths.sorted() else return false
  is_easy = best == widths[0] and best * 100 > runner_up * 120
  cage.clearly_beats(best, runner_up) and not is_easy
}
