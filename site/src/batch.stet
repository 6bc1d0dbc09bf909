// The state of the batch that's being played: which it is, how far it has got, and what it has
// scored.
import router
import storage
import time
import ./game
import ./rules/notebook { BatchNumber, Notebook, batch_of_the_day }
import ./rules/recipe { Recipe }

// This is read once, so that midnight doesn't take away a cage that's being played.
var todays = batch_of_the_day(time.date(Clock.now() + 1m * Window.utc_offset_minutes()))
var cages_cleared = 0

live saved = storage.slot("notebook", Notebook())
pub live number = number_in_address() else @todays
pub live name: Text = if @number == @todays { "Today's batch" } else { "Batch {@number}" }
pub live best = @saved.value.best
live recorded = @saved.value.verdicts(@number)

// It's none once the last cage has been cleared away.
pub live recipe = Recipe.all.get(@cages_cleared)

// A verdict is saved as the berry leaves its saucer, but isn't shown until the berry has landed.
live shown_count = @cages_cleared + (if game.stage == :judged { 1 } else { 0 })
pub live verdicts = @recorded[..min(@shown_count, @recorded.size)].list()
pub live total = notebook.total(@verdicts)

fn number_in_address() -> BatchNumber? { BatchNumber.of(try (try router.query("batch")).to_int()) }

task open_batch {
  restart on @number

  @cages_cleared = @recorded.size

  // A batch that's already finished has its last cage on show.
  game.serve(@recipe else :nest, @number)
}

pub fn try_berry() {
  game.try_berry()
  verdict = game.current?.verdict else return
  (batch, cage) = (@number, @recipe else return)
  @saved.change(it => it.record(batch, cage, verdict))
}

pub fn next_cage() {
  if game.stage != :judged { return }
  @cages_cleared = max(@cages_cleared + 1, @recorded.size)
  if @recipe is some(recipe) { game.serve(recipe, @number) }
}

pub fn start_another() { router.push("?batch={100_000 + Random.below(900_000)}") }
