const perfect = Verdict { rank: 1, gap: 200, widest: 200, berry: 200, passed: true }
const stuck = Verdict { rank: 1, gap: 200, widest: 200, berry: 210, passed: false }

test "only the first try at a cage counts, and each batch has its own" {
  var notebook = Notebook()
  notebook.record(7, [stuck])
  notebook.record(8, [perfect])
  notebook.record(7, [perfect])
  notebook.record(7, [perfect, perfect])
  expect notebook.verdicts(7) == [stuck, perfect] and notebook.verdicts(8) == [perfect]
  expect notebook.best == 0
}

test "the best total outlasts its batch" {
  var notebook = Notebook()
  played = [perfect, stuck, perfect, perfect, perfect]
  for count in 1..=5 { notebook.record(1, played[..count]) }
  for number in 2..=61 {
    for count in 1..=5 { notebook.record(number, List.filled(count, stuck)) }
  }

  expect notebook.best == 430
  expect notebook.verdicts(1).is_empty() and notebook.verdicts(2).size == 5
}

expect time.Date.parse("2027-01-08").map(batch_of_the_day) == 20270108
