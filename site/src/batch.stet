// The state of the batch that's being played: which it is, how far it has got, and what it has
// scored.
import router
import storage
import ./calendar
import ./game
import ./look_back
import ./rules/notebook { BatchNumber, Notebook }
import ./rules/recipe { Recipe }
import ./rules/verdict { Verdict }

var cages_cleared = 0

// The tab keeps its own copy of these, in case the batch has to make room or storage is cleared.
var first_tries: List<Verdict> = []
var was_removed = false

var before_latest_try = Notebook()
var after_latest_try = Notebook()

live saved = storage.slot("notebook", Notebook())
pub live number = number_in_address() else calendar.todays_at_load
pub live best = @saved.value.best
live recorded = @saved.value.verdicts(@number)
live is_removed = @saved.value.is_removed(@number)

// It's none once the last cage has been cleared away.
pub live recipe = Recipe.all.get(@cages_cleared)

// A verdict is saved as the berry leaves its saucer, but isn't shown until the berry has landed.
live shown_count = @cages_cleared + (if game.stage == :judged { 1 } else { 0 })
pub live verdicts = @first_tries[..min(@shown_count, @first_tries.size)].list()
pub live total = notebook.total(@verdicts)

// The notebook as it's shown, which has no sign of a berry that's still in flight.
pub live landed = if game.stage == :trying {
  @before_latest_try.caught_up(@after_latest_try, @saved.value, @number)
} else {
  @saved.value
}

fn number_in_address() -> BatchNumber? { BatchNumber.of(try (try router.query("batch")).to_int()) }

task open_batch {
  restart on @number

  look_back.close()
  (@first_tries, @was_removed) = (@recorded, @is_removed)
  @cages_cleared = @first_tries.size

  // A batch that's already finished has its last cage on show.
  game.serve(@recipe else :nest, @number)
}

// What another tab does to the batch goes in the copy too.
task keep_up {
  restart on @recorded, @is_removed

  if @recorded.starts_with(@first_tries) { (@first_tries, @was_removed) = (@recorded, @is_removed) }
}

pub fn try_berry() {
  game.try_berry()
  verdict = game.current?.verdict else return
  batch = @number
  is_repeat = @first_tries.size > @cages_cleared
  played = if is_repeat { @first_tries } else { @first_tries + [verdict] }
  stays_removed = is_repeat and @was_removed
  (@before_latest_try, @after_latest_try) = @saved.change(it => {
    before = copy it
    it.record(batch, played)

    // A repeat saves something only if the notebook has lost the batch, and that mustn't list it.
    if stays_removed and it != before { it.remove(batch) }
    (before, copy it)
  })

  @first_tries = @after_latest_try.verdicts(batch)
}

pub fn next_cage() {
  if game.stage != :judged { return }

  // Another tab may have gone further.
  if @recorded.size > @first_tries.size { @first_tries = @recorded }
  @cages_cleared = @first_tries.size
  if @recipe is some(recipe) { game.serve(recipe, @number) }
}

pub fn has_berry_in_flight(number: BatchNumber) -> Bool {
  number == @number and game.stage == :trying
}

pub fn remove(number: BatchNumber) {
  if has_berry_in_flight(number) { return }
  @saved.change(it => it.remove(number))

  // A batch that made room for a flying berry's try is only listed from here.
  @before_latest_try.remove(number)
}

pub fn carry_on(number: BatchNumber) {
  look_back.close()
  if number != @number { router.push("?batch={number}") }
}

pub fn start_another() { router.push("?batch={100_000 + Random.below(900_000)}") }
