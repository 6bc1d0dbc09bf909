// Has a cage made without holding up the page.
import worker
import ./rules/cage { Cage }
import ./rules/cook
import ./rules/recipe { Recipe }

// The cook may survey a dozen cages before one will do, so that happens in a worker. Its script is
// a download of its own, which can fail, as when the network has gone. Then the page makes the same
// cage itself, since a pause is better than no game.
pub fn order_cage(recipe: Recipe, seed: Int) -> Cage {
  await worker.run(() => cook.make_cage(recipe, seed)) else cook.make_cage(recipe, seed)
}
