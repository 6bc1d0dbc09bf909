const perfect = Verdict { rank: 1, gap: 200, widest: 200, berry: 200, passed: true }
const stuck = Verdict { rank: 1, gap: 200, widest: 200, berry: 210, passed: false }

test "only the first try at a cage counts, and each batch has its own" {
  var notebook = Notebook()
  notebook.record(7, :trellis, stuck)
  notebook.record(8, :trellis, perfect)
  notebook.record(7, :trellis, perfect)
  notebook.record(7, :fan, perfect)
  expect notebook.verdicts(7) == [stuck, perfect] and notebook.verdicts(8) == [perfect]
  expect notebook.best == 0
}

test "the best total outlasts its batch" {
  var notebook = Notebook()
  for recipe in Recipe.all {
    notebook.record(1, recipe, if recipe == :fan { stuck } else { perfect })
  }

  for number in 2..=61 {
    for recipe in Recipe.all { notebook.record(number, recipe, stuck) }
  }

  expect notebook.best == 430
  expect notebook.verdicts(1).is_empty() and notebook.verdicts(2).size == 5
}

expect time.Date.parse("2027-01-08").map(batch_of_the_day) == 20270108
