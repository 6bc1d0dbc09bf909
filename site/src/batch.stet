// The state of the batch that's being played: which it is, how far it has got, and what it has
// scored.
import router
import storage
import ./calendar
import ./game
import ./look_back
import ./rules/in_play { BatchInPlay }
import ./rules/notebook { BatchNumber, Notebook }
import ./rules/recipe { Recipe }

var before_latest_try = Notebook()
var after_latest_try = Notebook()

live saved = storage.slot("notebook", Notebook())
pub live number = number_in_address() else calendar.todays_at_load
pub live best = @saved.value.best
live recorded = @saved.value.batch(@number)
var in_play = BatchInPlay(@recorded)

// It's none once the last cage has been cleared away.
pub live recipe = Recipe.all.get(@in_play.cages_cleared)

// A verdict is saved as the berry leaves its saucer, but isn't shown until the berry has landed.
live shown_count = @in_play.cages_cleared + (if game.stage == :judged { 1 } else { 0 })
pub live verdicts = @in_play.own.verdicts[..min(@shown_count, @in_play.own.verdicts.size)].list()
pub live total = notebook.total(@verdicts)

// The notebook as it's shown, which has no sign of a berry that's still in flight.
pub live landed = if game.stage == :trying {
  @before_latest_try.caught_up(@after_latest_try, @saved.value, @number)
} else {
  @saved.value
}

fn number_in_address() -> BatchNumber? { BatchNumber.of(try (try router.query("batch")).to_int()) }

task open_batch {
  restart on @number

  look_back.close()
  @in_play = BatchInPlay(@recorded)

  // A batch that's already finished has its last cage on show.
  game.serve(@recipe else :nest, @number)
}

task keep_up {
  restart on @recorded

  @in_play.keep_up(@recorded)
}

pub fn try_berry() {
  game.try_berry()
  played = @in_play.with_try(game.current?.verdict else return)
  (@before_latest_try, @after_latest_try) = @saved.change(it => {
    before = copy it
    it.record(played)
    (before, copy it)
  })

  @in_play.settle(@after_latest_try.batch(@number))
}

pub fn next_cage() {
  if game.stage != :judged { return }
  @in_play.next_cage(@recorded)
  if @recipe is some(recipe) { game.serve(recipe, @number) }
}

pub fn has_berry_in_flight(number: BatchNumber) -> Bool {
  number == @number and game.stage == :trying
}

pub fn remove(number: BatchNumber) {
  if has_berry_in_flight(number) { return }
  @saved.change(it => it.remove(number))

  // A batch that made room for a flying berry's try is only listed from here.
  @before_latest_try.remove(number)
}

pub fn carry_on(number: BatchNumber) {
  look_back.close()
  if number != @number { router.push("?batch={number}") }
}

pub fn start_another() { router.push("?batch={100_000 + Random.below(900_000)}") }
