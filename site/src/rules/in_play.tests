import ./sample_tries { miss, perfect }

fn removed(verdicts: [Verdict]) -> Batch { Batch { number: 7, verdicts, is_removed: true } }

test "the copy takes up another tab's tries and its removal, but stays at its cage" {
  var in_play = BatchInPlay(Batch(7, [miss]))
  in_play.keep_up(removed([miss, perfect]))
  expect in_play.own == removed([miss, perfect]) and in_play.cages_cleared == 1
}

test "the copy outlasts a saved batch that has lost its tries, or has others" {
  var in_play = BatchInPlay(Batch(7, [miss, miss]))
  for saved in [Batch(7, []), Batch(7, [miss]), Batch(7, List.filled(3, perfect))] {
    in_play.keep_up(saved)
    expect in_play.own == Batch(7, [miss, miss])
  }
}

test "a first try undoes a removal, and a repeat doesn't" {
  var in_play = BatchInPlay(removed([miss]))
  expect in_play.with_try(perfect) == Batch(7, [miss, perfect])
  in_play.keep_up(removed([miss, miss]))
  expect in_play.with_try(perfect) == removed([miss, miss])
}

test "the next cage is the first that neither the copy nor the saved batch has tried" {
  (saved_tries, cleared, first) = each((0, 2, miss), (2, 2, miss), (3, 3, perfect))
  var in_play = BatchInPlay(Batch(7, []))
  in_play.keep_up(Batch(7, [miss, miss]))
  in_play.next_cage(Batch(7, List.filled(saved_tries, perfect)))
  expect in_play.cages_cleared == cleared and in_play.own.verdicts[0] == first
}
