// The notebook that all of the browser's tabs share, and what this tab lists of it.
import storage
import ./game
import ./rules/held_try { HeldTry }
import ./rules/notebook { Batch, BatchNumber, Notebook }

live slot = storage.slot("notebook", Notebook())
pub live best = @slot.value.best

// It's held back for as long as its berry flies.
var latest_try: HeldTry? = none

pub fn batch(number: BatchNumber) -> Batch { @slot.value.batch(number) }

pub fn listed() -> List<Batch> {
  if game.stage == :trying and @latest_try is some(held) { return held.listed(@slot.value) }
  @slot.value.listed()
}

pub fn has_berry_in_flight(number: BatchNumber) -> Bool {
  game.stage == :trying and @latest_try?.number == number
}

// Returns the batch as it's now saved, with any tries that another tab had made first.
pub fn record(played: Batch) -> Batch {
  (held, saved) = @slot.change(it => (HeldTry.record(edit it, played), it.batch(played.number)))
  @latest_try = held
  saved
}

pub fn remove(number: BatchNumber) {
  if has_berry_in_flight(number) { return }
  @slot.change(it => it.remove(number))
  if edit @latest_try is some(held) { held.remove(number) }
}
