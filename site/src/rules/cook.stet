// The cook spins cage after cage, and melts them down until one makes a good puzzle.
import random
import ./cage { Cage }
import ./recipe { Recipe }

// The same seed always gives the same cage.
pub fn make_cage(recipe: Recipe, seed: Int) -> Cage {
  var rng = random.stream(seed, Int(recipe))
  loop {
    cage = Cage.offer(recipe.spin(edit rng)) else continue
    if is_puzzling(cage) { return cage }
  }
}

// A cage is too easy if the winner is far ahead, and is also the opening with the most area.
fn is_puzzling(cage: Cage) -> Bool {
  has_decoy = cage.openings.any(opening => opening.area_mm2 > cage.openings[0].area_mm2)
  has_decoy or cage.widest() * 100 <= cage.openings[1].width * 120
}
