// The player's results. A batch is one cage of each recipe, and its number is the cook's seed.
import json { Json }
import time
import ./recipe { Recipe }
import ./verdict { Verdict }

pub const cages_in_a_batch = Recipe.all.size
const batches_kept = 60

pub type BatchNumber = Int where 1 <= it <= 99_999_999

// Everyone gets the same batch on the same day, such as 20270108.
pub fn batch_of_the_day(day: time.Date) -> BatchNumber {
  day.year * 10_000 + Int(day.month) * 100 + Int(day.day)
}

pub fn total(verdicts: [Verdict]) -> Int { verdicts.sum(verdict => verdict.points()) }

pub data Batch { number: BatchNumber, verdicts: List<Verdict> }
  where verdicts.size <= cages_in_a_batch

Batch is Json

// The batch that was played last comes last. `best` is the best total of any that was finished.
pub type Notebook { batches: List<Batch> = [], pub readonly best: Int = 0 }
  // Whatever is done to a notebook, a first try stands while its batch is among the last 60 tried.
  claim every method {
    every number: BatchNumber {
      @verdicts(number).starts_with((old self).verdicts(number))
        or was_pushed_out(number, old self, self)
    }
  }

pub Notebook is Json

// The notebook is full without this batch, which was the oldest apart from the one just tried.
spec fn was_pushed_out(number: BatchNumber, before: Notebook, after: Notebook) -> Bool {
  newest = after.batches.last() else return false
  after.batches.size >= 60
    and after.verdicts(number).is_empty()
    and before.batches.first_where(batch => batch.number != newest.number)?.number == number
}

pub fn Notebook.new() -> Notebook { Notebook {} }

pub fn Notebook.verdicts(self, number: BatchNumber) -> List<Verdict> {
  @batches.last_where(batch => batch.number == number)?.verdicts else []
}

// The kept batches, from the one that was tried last.
pub fn Notebook.listed(self) -> List<Batch> {
  // Each batch that has a try is listed once, with just its own tries.
  claim every batch in result { batch.verdicts == @verdicts(batch.number) }
  claim every number: BatchNumber {
    result.count(batch => batch.number == number)
      == (if @verdicts(number).is_empty() { 0 } else { 1 })
  }

  var listed = List<Batch>()
  for batch in reverse @batches {
    if not listed.any(newer => newer.number == batch.number) { listed.push(batch) }
  }

  listed.filter(batch => not batch.verdicts.is_empty())
}

// This notebook, with all that has happened in a newer one, apart from the tries in one batch.
// `with_try` is what this one became when the first of those was recorded.
pub fn Notebook.caught_up(
  self,
  with_try: Notebook,
  newer: Notebook,
  except: BatchNumber,
) -> Notebook {
  // No try in that batch is ever learned of, though the batch may go.
  claim result.verdicts(except) == @verdicts(except) or result.verdicts(except).is_empty()

  // A batch that has been removed since the try is gone from here too.
  claim every number: BatchNumber {
    if was_removed(number, with_try, newer) { result.verdicts(number).is_empty() }
  }

  var notebook = self
  for at, batch in @batches {
    invariant every number: BatchNumber {
      notebook.verdicts(number) == @verdicts(number) or notebook.verdicts(number).is_empty()
    }

    invariant every number: BatchNumber {
      if was_removed(number, with_try, newer)
          and not @batches[at..].any(later => later.number == number) {
        notebook.verdicts(number).is_empty()
      }
    }

    (then, now) = (with_try.verdicts(batch.number), newer.verdicts(batch.number))

    // A batch that made room for the try stays. One that was removed goes, even if it has been
    // started afresh.
    made_room = then.is_empty() and now.is_empty()
    if not made_room and not now.starts_with(@verdicts(batch.number)) {
      notebook.remove(batch.number)
    }
  }

  for batch in newer.batches {
    if batch.number != except { notebook.record(batch.number, batch.verdicts) }
  }

  notebook
}

spec fn was_removed(number: BatchNumber, older: Notebook, newer: Notebook) -> Bool {
  not older.verdicts(number).is_empty() and not newer.batches.any(batch => batch.number == number)
}

// Only the first try at a cage counts, even if it's played again in another tab. `played` starts at
// the batch's first cage, since the notebook may have been cleared after that one was saved.
pub fn Notebook.record(edit self, number: BatchNumber, played: [Verdict]) {
  require played.size <= cages_in_a_batch
  spec earlier = (old self).verdicts(number)

  // A cage that has been tried is never left without a verdict.
  claim @verdicts(number).size >= played.size

  // A first try is kept, after the earlier cages' verdicts. Any other try changes nothing.
  claim if played.size > earlier.size {
    @verdicts(number) == earlier + played[earlier.size..]
  } else {
    identical(self, old self)
  }

  // Every other batch stays as it was, unless it's the oldest and has to make room for a new one.
  claim every other: BatchNumber {
    if other != number and @verdicts(other) != (old self).verdicts(other) {
      (old @batches).count(batch => batch.number != number) >= batches_kept
        and (old @batches).first_where(batch => batch.number != number)?.number == other
        and @verdicts(other).is_empty()
    }
  }

  // The best total changes only when a batch is finished with a better one.
  claim @best >= old @best
  claim if played.size > earlier.size and played.size == cages_in_a_batch {
    @best == max(old @best, total(@verdicts(number)))
  } else {
    @best == old @best
  }

  kept = @verdicts(number)
  if played.size <= kept.size { return }
  verdicts = kept + played[kept.size..]
  if verdicts.size == cages_in_a_batch { @best = max(@best, total(verdicts)) }

  @batches.retain(batch => batch.number != number)
  if @batches.size >= batches_kept { _ = @batches.remove(0) }
  @batches.push(Batch { number, verdicts })
}

pub fn Notebook.remove(edit self, number: BatchNumber) {
  claim @verdicts(number).is_empty()

  // Every other batch keeps its tries and its place, and the best total stays.
  claim every other: BatchNumber {
    if other != number { @verdicts(other) == (old self).verdicts(other) }
  }

  claim @batches == (old @batches).filter(batch => batch.number != number)
  claim @best == old @best

  @batches.retain(batch => batch.number != number)
}
