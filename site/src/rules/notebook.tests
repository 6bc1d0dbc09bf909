const perfect = Verdict { rank: 1, gap: 200, widest: 200, berry: 200, passed: true }
const stuck = Verdict { rank: 1, gap: 200, widest: 200, berry: 210, passed: false }

test "only the first try at a cage counts, and each batch has its own" {
  var notebook = Notebook()
  notebook.record(7, [stuck])
  notebook.record(8, [perfect])
  notebook.record(7, [perfect])
  notebook.record(7, [perfect, perfect])
  expect notebook.verdicts(7) == [stuck, perfect] and notebook.verdicts(8) == [perfect]
  expect notebook.best == 0
}

test "the best total outlasts its batch" {
  var notebook = Notebook()
  played = [perfect, stuck, perfect, perfect, perfect]
  for count in 1..=5 { notebook.record(1, played[..count]) }
  for number in 2..=61 {
    for count in 1..=5 { notebook.record(number, List.filled(count, stuck)) }
  }

  expect notebook.best == 430
  expect notebook.verdicts(1).is_empty() and notebook.verdicts(2).size == 5
}

expect time.Date.parse("2027-01-08").map(batch_of_the_day) == 20270108

test "the batch that was tried last is listed first, and a second try doesn't move one" {
  var notebook = Notebook()
  for number in [7, 8, 9] { notebook.record(number, [stuck]) }
  notebook.record(8, [stuck, perfect])
  notebook.record(7, [perfect])
  expect notebook.listed().map(batch => (batch.number, total(batch.verdicts)))
    == [(8, 130), (9, 30), (7, 30)]
}

test "a full notebook lists just what it did, until the try that's held back is let in" {
  var before = Notebook()
  for number in 1..=60 { before.record(number, [stuck]) }
  number = each(1, 30, 61)
  var after = copy before
  after.record(number, [stuck, perfect])
  expect before.caught_up(after, after, number).listed() == before.listed()
  expect before.caught_up(after, after, 99).listed() == after.listed()
}

test "a removed batch leaves the others in order and the best total, and can come back whole" {
  var notebook = Notebook()
  notebook.record(7, [stuck])
  notebook.record(8, [perfect, stuck])
  notebook.record(9, List.filled(5, perfect))
  notebook.record(10, [perfect])
  for number in [8, 9, 9, 11] { notebook.remove(number) }
  expect notebook.listed().map(batch => batch.number) == [10, 7] and notebook.best == 500

  notebook.record(8, [perfect, stuck, perfect])
  expect notebook.listed().map(batch => (batch.number, total(batch.verdicts)))
    == [(8, 230), (10, 100), (7, 30)]
}

fn totals(notebook: Notebook) -> List<(Int, Int)> {
  notebook.listed().map(batch => (Int(batch.number), total(batch.verdicts)))
}

test "while a try is held back, a removed batch goes at once, and comes back with just its new tries" {
  var before = Notebook()
  for number in [7, 8, 9] { before.record(number, [stuck]) }
  var with_try = copy before
  with_try.record(8, [stuck, perfect])
  var newer = copy with_try
  newer.remove(7)
  expect totals(before.caught_up(with_try, newer, 8)) == [(9, 30), (8, 30)]

  newer.remove(9)
  newer.record(9, [perfect, perfect])
  expect totals(before.caught_up(with_try, newer, 8)) == [(9, 200), (8, 30)]

  // Another tab can remove the very batch whose try is held back.
  newer.remove(8)
  expect totals(before.caught_up(with_try, newer, 8)) == [(9, 200)]
}

test "removing one batch from a full notebook while a try is held back takes away no other" {
  var before = Notebook()
  for number in 1..=60 { before.record(number, [stuck]) }
  var with_try = copy before
  with_try.record(61, [perfect])
  removed = each(2, 30, 60)
  var newer = copy with_try
  newer.remove(removed)
  expect before.caught_up(with_try, newer, 61).listed()
    == before.listed().filter(batch => batch.number != removed)
}
