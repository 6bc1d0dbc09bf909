// A try is saved as its berry leaves the saucer, so that a reload gives no second one. But it's
// held back from its own tab's list until the berry lands, or that would give the verdict away.
import ./notebook { Batch, BatchNumber, Notebook }

// `before` is the notebook as it was without the try, which is in batch `number`. `pushed_out` is
// the batch that made room for it, if one did, and that's now kept nowhere else.
pub type HeldTry { pub readonly number: BatchNumber, before: Notebook, pushed_out: BatchNumber? }

pub fn HeldTry.record(edit saved: Notebook, played: Batch) -> HeldTry {
  claim result.number == played.number and identical(result.before, old saved)
  claim if result.pushed_out is some(number) { saved.verdicts(number).is_empty() }

  before = copy saved
  saved.record(played)
  numbers = before.listed().map(batch => batch.number)
  pushed_out = numbers.last_where(number => saved.verdicts(number).is_empty())
  HeldTry { number: played.number, before, pushed_out }
}

// The list with no sign of the held try, or of any later one in its batch, but with all else that
// has happened to the saved notebook since.
pub fn HeldTry.listed(self, saved: Notebook) -> List<Batch> {
  // No try in that batch is ever learned of, though the batch may go.
  claim every batch in result {
    if batch.number == @number { batch.verdicts == @before.verdicts(@number) }
  }

  // A batch that has been removed or forgotten since the try isn't listed.
  claim every batch in result {
    not saved.is_removed(batch.number)
      and (batch.number == @pushed_out or not saved.verdicts(batch.number).is_empty())
  }

  // No batch is listed twice, or with any tries but its own.
  claim every number: BatchNumber { result.count(batch => batch.number == number) <= 1 }
  claim every batch in result {
    batch.verdicts == saved.verdicts(batch.number)
      or batch.verdicts == @before.verdicts(batch.number)
  }

  tried_since = saved.listed()
    .filter(batch => batch.number != @number and batch.verdicts != @before.verdicts(batch.number))
  in_place = @before.listed().filter(batch => @stays_in_place(batch, saved))

  // The two parts have no batch in common.
  prove every newer in tried_since {
    every older in in_place { newer.number != older.number }
  }

  prove every number: BatchNumber { tried_since.count(batch => batch.number == number) <= 1 }
  prove every number: BatchNumber { in_place.count(batch => batch.number == number) <= 1 }
  tried_since + in_place
}

fn HeldTry.stays_in_place(self, batch: Batch, saved: Notebook) -> Bool {
  now = saved.batch(batch.number)
  if now.is_removed { return false }
  if batch.number == @number { return now.verdicts.starts_with(batch.verdicts) }

  // But for the held try, this one would be kept until other tabs had filled the notebook.
  if batch.number == @pushed_out and now.verdicts.is_empty() { return saved.has_room_for(@number) }
  now.verdicts == batch.verdicts
}

// The saved notebook can't mark a batch that it has pushed out, so this has to hear of removals
// too.
pub fn HeldTry.remove(edit self, number: BatchNumber) { @before.remove(number) }
