import ./sample_tries { notebook_of, perfect, stuck }

test "only the first try at a cage counts, and each batch has its own" {
  var notebook = Notebook()
  notebook.record(Batch(7, [stuck]))
  notebook.record(Batch(8, [perfect]))
  notebook.record(Batch(7, [perfect]))
  notebook.record(Batch(7, [perfect, perfect]))
  expect notebook.verdicts(7) == [stuck, perfect] and notebook.verdicts(8) == [perfect]
  expect notebook.best == 0
}

test "the best total outlasts its batch" {
  var notebook = Notebook()
  played = [perfect, stuck, perfect, perfect, perfect]
  for count in 1..=5 { notebook.record(Batch(1, played[..count])) }
  for number in 2..=61 {
    for count in 1..=5 { notebook.record(Batch(number, List.filled(count, stuck))) }
  }

  expect notebook.best == 430
  expect notebook.verdicts(1).is_empty() and notebook.verdicts(2).size == 5
}

expect time.Date.parse("2027-01-08").map(batch_of_the_day) == 20270108

test "the batch that was tried last is listed first, and a second try doesn't move one" {
  var notebook = notebook_of(7, 9, [stuck])
  notebook.record(Batch(8, [stuck, perfect]))
  notebook.record(Batch(7, [perfect]))
  expect notebook.listed().map(batch => (batch.number, total(batch.verdicts)))
    == [(8, 130), (9, 30), (7, 30)]
}

test "a removed batch leaves the others in order and the best total, and can come back whole" {
  var notebook = Notebook()
  notebook.record(Batch(7, [stuck]))
  notebook.record(Batch(8, [perfect, stuck]))
  notebook.record(Batch(9, List.filled(5, perfect)))
  notebook.record(Batch(10, [perfect]))
  for number in [8, 9, 9, 11] { notebook.remove(number) }
  expect notebook.listed().map(batch => batch.number) == [10, 7] and notebook.best == 500

  notebook.record(Batch(8, [perfect, stuck, perfect]))
  expect notebook.listed().map(batch => (batch.number, total(batch.verdicts)))
    == [(8, 230), (10, 100), (7, 30)]
}

// The notebook starts with batches 1 to 59, so these are its oldest, its newest, and some new ones.
const drawn_batches: List<BatchNumber> = [1, 2, 3, 59, 60, 61, 62]

type Drawn = Int where 0 <= it < 7
type CageCount = Int where 1 <= it <= 5
type Step = play(batch: Drawn, cages: CageCount, scores: Bool) | remove(batch: Drawn) | reload

// What a player expects of the notebook. A cage's first try stands, and puts its batch at the top
// of the list. A removal only hides a batch, and the 61st to be tried pushes out the oldest.
data Expected {
  last_tried_first: List<BatchNumber> = [],
  first_tries: Map<(Int, Int), Verdict> = Map(),
  removed: List<BatchNumber> = [],
  best: Int = 0,
}

fn Expected.tries(self, number: BatchNumber) -> List<Verdict> {
  [0, 1, 2, 3, 4].filter_map(cage => @first_tries.get((number, cage)))
}

fn Expected.try_cage(edit self, number: BatchNumber, cage: Int, verdict: Verdict) {
  if @first_tries.has((number, cage)) { return }
  @first_tries[(number, cage)] = verdict
  @removed.retain(other => other != number)
  @last_tried_first = [number] + @last_tried_first.filter(other => other != number)
  if @last_tried_first.size == 61 and @last_tried_first.pop() is some(oldest) {
    @first_tries.retain((place, _) => place.0 != oldest)
  }

  if cage == 4 {
    @best = max(@best, @tries(number).sum(tried => tried.points()))
  }
}

test "first tries stand and the list is right, whatever is played or removed" (steps: List<Step>) {
  var notebook = Notebook(), expected = Expected {}
  for number in 1..=59 {
    notebook.record(Batch(number, [stuck]))
    expected.try_cage(number, 0, stuck)
  }

  for step in steps {
    match step {
      :play(batch, cages, scores) => {
        verdict = if scores { perfect } else { stuck }
        for cage in 0..cages {
          notebook.record(Batch(drawn_batches[batch], List.filled(cage + 1, verdict)))
          expected.try_cage(drawn_batches[batch], cage, verdict)
        }
      }
      :remove(batch) => {
        notebook.remove(drawn_batches[batch])
        expected.removed.push(drawn_batches[batch])
      }
      :reload => notebook = json.decode<Notebook>(json.encode(notebook))
    }

    for number in drawn_batches { expect notebook.verdicts(number) == expected.tries(number) }
    listed = expected.last_tried_first.filter(number => not expected.removed.has(number))
    expect notebook.listed().map(batch => (batch.number, batch.verdicts))
      == listed.map(number => (number, expected.tries(number)))
    expect notebook.best == expected.best
  }
}
