// The state of the batch that's being played: which it is, how far it has got, and what it has
// scored.
import router
import ./calendar
import ./game
import ./look_back
import ./rules/in_play { BatchInPlay }
import ./rules/notebook { BatchNumber }
import ./rules/recipe { Recipe }
import ./saved_notebook

pub live number = number_in_address() else calendar.todays_at_load
live saved = saved_notebook.batch(@number)
var in_play = BatchInPlay(@saved)

// It's none once the last cage has been cleared away.
pub live recipe = Recipe.all.get(@in_play.cages_cleared)

// A verdict is saved as the berry leaves its saucer, but isn't shown until the berry has landed.
live shown_count = @in_play.cages_cleared + (if game.stage == :judged { 1 } else { 0 })
live first_tries = @in_play.own.verdicts
pub live verdicts = @first_tries[..min(@shown_count, @first_tries.size)].list()
pub live total = notebook.total(@verdicts)

fn number_in_address() -> BatchNumber? { BatchNumber.of(try (try router.query("batch")).to_int()) }

task open_batch {
  restart on @number

  look_back.close()
  @in_play = BatchInPlay(@saved)

  // A batch that's already finished has its last cage on show.
  game.serve(@recipe else :nest, @number)
}

task keep_up {
  restart on @saved

  @in_play.keep_up(@saved)
}

pub fn try_berry() {
  game.try_berry()
  played = @in_play.with_try(game.current?.verdict else return)
  @in_play.settle(saved_notebook.record(played))
}

pub fn next_cage() {
  if game.stage != :judged { return }
  @in_play.next_cage(@saved)
  if @recipe is some(recipe) { game.serve(recipe, @number) }
}

pub fn carry_on(number: BatchNumber) {
  look_back.close()
  if number != @number { router.push("?batch={number}") }
}

pub fn start_another() { router.push("?batch={100_000 + Random.below(900_000)}") }
