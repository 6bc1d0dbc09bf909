// The player's results. A batch is one cage of each recipe, and its number is the cook's seed.
import json { Json }
import time
import ./recipe { Recipe }
import ./verdict { Verdict }

pub const cages_in_a_batch = Recipe.all.size
const batches_kept = 60

pub type BatchNumber = Int where 1 <= it <= 99_999_999

// Everyone gets the same batch on the same day, such as 20270108.
pub fn batch_of_the_day(day: time.Date) -> BatchNumber {
  day.year * 10_000 + Int(day.month) * 100 + Int(day.day)
}

pub fn total(verdicts: [Verdict]) -> Int { verdicts.sum(verdict => verdict.points()) }

// A batch that's removed is left off the list and out of the habits, but is kept like any other.
pub data Batch { number: BatchNumber, verdicts: List<Verdict>, is_removed: Bool = false }
  where verdicts.size <= cages_in_a_batch

Batch is Json

pub fn Batch.new(number: BatchNumber, take verdicts: List<Verdict>) -> Batch {
  Batch { number, verdicts }
}

// The batch that was played last comes last. `best` is the best total of any that was finished.
pub type Notebook { batches: List<Batch> = [], pub readonly best: Int = 0 }
  // Whatever is done to a notebook, a first try stands while its batch is among the last 60 tried.
  claim every method {
    every number: BatchNumber {
      @verdicts(number).starts_with((old self).verdicts(number))
        or was_pushed_out(number, old self, self)
    }
  }

pub Notebook is Json

// The notebook is full without this batch, which was the oldest apart from the one just tried.
spec fn was_pushed_out(number: BatchNumber, before: Notebook, after: Notebook) -> Bool {
  newest = after.batches.last() else return false
  after.batches.size >= 60
    and after.verdicts(number).is_empty()
    and before.batches.first_where(batch => batch.number != newest.number)?.number == number
}

pub fn Notebook.new() -> Notebook { Notebook {} }

pub fn Notebook.verdicts(self, number: BatchNumber) -> List<Verdict> {
  @batches.last_where(batch => batch.number == number)?.verdicts else []
}

pub fn Notebook.is_removed(self, number: BatchNumber) -> Bool {
  @batches.last_where(batch => batch.number == number)?.is_removed else false
}

// A batch that isn't kept has no tries.
pub fn Notebook.batch(self, number: BatchNumber) -> Batch {
  @batches.last_where(batch => batch.number == number) else Batch(number, [])
}

pub fn Notebook.is_listed(self, number: BatchNumber) -> Bool {
  not @verdicts(number).is_empty() and not @is_removed(number)
}

// The batches that haven't been removed, from the one that was tried last.
pub fn Notebook.listed(self) -> List<Batch> {
  // Each of them that has a try is listed once, with just its own tries.
  claim every batch in result { batch.verdicts == @verdicts(batch.number) }
  claim every number: BatchNumber {
    result.count(batch => batch.number == number) == (if @is_listed(number) { 1 } else { 0 })
  }

  var listed = List<Batch>()
  for batch in reverse @batches {
    if not listed.any(newer => newer.number == batch.number) { listed.push(batch) }
  }

  listed.filter(batch => not batch.verdicts.is_empty() and not batch.is_removed)
}

// Whether a try in this batch could be recorded without pushing out another.
pub fn Notebook.has_room_for(self, number: BatchNumber) -> Bool {
  @batches.count(batch => batch.number != number) < batches_kept
}

// Only the first try at a cage counts, even if it's played again in another tab. `played` is a
// tab's whole copy of the batch, since the notebook may have been cleared after its earlier tries.
pub fn Notebook.record(edit self, played: Batch) {
  spec number = played.number
  spec earlier = (old self).verdicts(number)
  spec has_new_try = played.verdicts.size > earlier.size

  // A cage that has been tried is never left without a verdict.
  claim @verdicts(number).size >= played.verdicts.size

  // A try that the notebook lacks is kept, after the earlier cages' verdicts, and lists its batch
  // unless the copy is marked as removed. Any other try changes nothing.
  claim if has_new_try {
    @verdicts(number) == earlier + played.verdicts[earlier.size..]
      and @is_listed(number) == not played.is_removed
  } else {
    identical(self, old self)
  }

  // Every other batch stays as it was, unless it's the oldest and has to make room for a new one.
  claim every other: BatchNumber {
    if other != number and @verdicts(other) != (old self).verdicts(other) {
      (old @batches).count(batch => batch.number != number) >= batches_kept
        and (old @batches).first_where(batch => batch.number != number)?.number == other
        and @verdicts(other).is_empty()
    }
  }

  // No other batch is removed or brought back.
  claim every other: BatchNumber {
    if other != number and not @verdicts(other).is_empty() {
      @is_removed(other) == (old self).is_removed(other)
    }
  }

  // The best total changes only when a batch is finished with a better one.
  claim @best >= old @best
  claim if has_new_try and played.verdicts.size == cages_in_a_batch {
    @best == max(old @best, total(@verdicts(number)))
  } else {
    @best == old @best
  }

  kept = @verdicts(played.number)
  if played.verdicts.size <= kept.size { return }
  verdicts = kept + played.verdicts[kept.size..]
  if verdicts.size == cages_in_a_batch { @best = max(@best, total(verdicts)) }

  @batches.retain(batch => batch.number != played.number)
  if @batches.size >= batches_kept { _ = @batches.remove(0) }
  @batches.push(Batch { ..played, verdicts })
}

pub fn Notebook.remove(edit self, number: BatchNumber) {
  // That batch leaves the list, and no other does.
  claim every other: BatchNumber {
    @is_listed(other) == (other != number and (old self).is_listed(other))
  }

  // Every batch keeps its tries and its place, and the best total stays.
  claim every other: BatchNumber { @verdicts(other) == (old self).verdicts(other) }
  claim @batches.map(batch => batch.number) == (old @batches).map(batch => batch.number)
  claim @best == old @best

  for edit batch in @batches {
    if batch.number == number { batch.is_removed = true }
  }
}
