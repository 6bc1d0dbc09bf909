import ./notebook { total }
import ./sample_tries { notebook_of, perfect, stuck }

fn totals(batches: [Batch]) -> List<(Int, Int)> {
  batches.map(batch => (Int(batch.number), total(batch.verdicts)))
}

test "a full notebook lists just what it did while a try is held back, but not if it's another tab's" {
  before = notebook_of(1, 60, [stuck])
  played = Batch(each(1, 30, 61), [stuck, perfect])
  var saved = copy before
  held = HeldTry.record(edit saved, played)
  expect held.listed(saved) == before.listed() and saved.listed()[0] == played

  var elsewhere = copy before
  repeat = HeldTry.record(edit elsewhere, Batch(45, [perfect]))
  expect repeat.listed(saved) == saved.listed()
}

test "while a try is held back, a removed batch goes at once, and a first try brings it back whole" {
  var saved = notebook_of(7, 9, [stuck])
  held = HeldTry.record(edit saved, Batch(8, [stuck, perfect]))
  saved.remove(7)
  expect totals(held.listed(saved)) == [(9, 30), (8, 30)]

  saved.remove(9)
  saved.record(Batch(9, [perfect]))
  expect totals(held.listed(saved)) == [(8, 30)]
  saved.record(Batch(9, [perfect, perfect]))
  expect totals(held.listed(saved)) == [(9, 130), (8, 30)]

  // Another tab can remove the very batch whose try is held back.
  saved.remove(8)
  expect totals(held.listed(saved)) == [(9, 130)]
}

test "while a try is held back, a forgotten batch goes at once, and comes back with just its new tries" {
  var saved = notebook_of(7, 9, [stuck])
  held = HeldTry.record(edit saved, Batch(8, [stuck, perfect]))
  saved = Notebook()
  expect held.listed(saved).is_empty()
  saved.record(Batch(9, [perfect, perfect]))
  expect totals(held.listed(saved)) == [(9, 200)]
}

test "removing one batch from a full notebook while a try is held back takes away no other" {
  before = notebook_of(1, 60, [stuck])
  var saved = copy before
  var held = HeldTry.record(edit saved, Batch(61, [perfect]))

  // Only the tab that holds the try still lists batch 1.
  (removed, is_this_tab) = each((2, false), (30, false), (60, false), (30, true), (1, true))
  saved.remove(removed)
  if is_this_tab { held.remove(removed) }
  expect held.listed(saved) == before.listed().filter(batch => batch.number != removed)
}

test "the batch that was pushed out is listed until other tabs have filled the notebook" {
  var saved = notebook_of(1, 60, [stuck])
  held = HeldTry.record(edit saved, Batch(61, [perfect]))
  for number in 62..=121 {
    saved.record(Batch(number, [perfect]))
    listed = held.listed(saved)
    expect listed.size == 60 and (listed[59].number == 1) == (number < 121)
  }
}
