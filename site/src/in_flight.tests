// The notebook while a berry flies, when its try has been saved but mustn't show yet.
import test_tabs { css }
import ./player {
  launch, let_it_land, open_game, play, play_batch, save, saved_in, tries_in_1, tries_in_4711,
  try_any_gap,
}
import ./reader { habits, names, progress, remove, totals, unfinished }
import ./rules/cook
import ./rules/notebook { Batch, Notebook }
import ./rules/sample_tries { notebook_of, perfect }

with test_tabs

test "a berry in flight doesn't move its batch up the list, or hide another tab's tries" {
  set_time_limit(120s)
  var saved = Notebook()
  saved.record(Batch(1, [perfect]))
  saved.record(Batch(2, List.filled(5, perfect)))
  tab = open_game(saved: saved)
  try_any_gap(tab)
  tab.click("Notebook")
  expect names(tab) == ["Batch 2", "Batch 1"] and totals(tab) == ["500 points", "100 points"]
  expect unfinished(tab) == ["1 of 5"]

  var elsewhere = saved_in(tab)
  elsewhere.record(Batch(3, [perfect]))
  save(tab, elsewhere)
  expect names(tab) == ["Batch 3", "Batch 2", "Batch 1"]
  tab.press("escape")
  let_it_land()
  tab.click("Notebook")
  expect names(tab) == ["Batch 3", "Batch 1", "Batch 2"]
  expect unfinished(tab) == ["1 of 5", "2 of 5"]
}

test "a batch can't be removed while its berry flies, but another goes at once" {
  set_time_limit(5m)
  tab = open_game()
  play_batch(tab, 1, tries_in_1[..2])
  tab.visit("/?batch=4711")
  play_batch(tab, 4711, tries_in_4711[..1])
  launch(tab, cook.make_cage(:fan, 4711), 3, 200)
  tab.click("Notebook")
  expect totals(tab) == ["46 points", "39 points"]
  expect unfinished(tab) == ["1 of 5", "2 of 5"]
  expect tab.is_disabled("Remove Batch 4711")
  remove(tab, "Batch 1")
  expect names(tab) == ["Batch 4711"] and habits(tab)[5] == "All together | 1 | 0 | 0 | 46 | 0.7 mm"

  tab.press("escape")
  let_it_land()
  tab.click("Notebook")
  expect names(tab) == ["Batch 4711"] and tab.is_visible("2 of 5")
  expect habits(tab)[5] == "All together | 2 | 0 | 1 | 23 | 0.7 mm"
  remove(tab, "Batch 4711")
  expect tab.is_visible("Nothing tried yet.")
}

test "while a berry flies in a full notebook, just the batches that are removed go, in any tab" {
  set_time_limit(120s)
  saved = notebook_of(2, 61, [perfect])
  tab = open_game(saved: saved)
  try_any_gap(tab)
  tab.click("Notebook")
  var elsewhere = saved_in(tab)
  elsewhere.remove(60)
  save(tab, elsewhere)
  remove(tab, "Batch 3")
  expect names(tab)[..2] == ["Batch 61", "Batch 59"] and names(tab)[56..] == ["Batch 4", "Batch 2"]

  // This one has already left storage, to make room for the flying berry's batch.
  remove(tab, "Batch 2")
  expect names(tab)[56..] == ["Batch 4"]
}

test "another tab's later try in the same batch isn't listed until this tab's berry lands" {
  set_time_limit(5m)
  first = open_game()
  play_batch(first, 1, tries_in_1[..1])
  launch(first, cook.make_cage(:fan, 1), 2, 180)
  first.click("Notebook")

  second = open_game()
  expect second.is_visible("The Crown")
  second.click("Notebook")
  expect totals(second) == ["39 points"] and unfinished(second) == ["2 of 5"]
  second.press("escape")
  play(second, cook.make_cage(:crown, 1), 1, 230)
  expect totals(first) == ["0 points"] and unfinished(first) == ["1 of 5"]

  first.press("escape")
  let_it_land()
  expect first.is_visible("The Fan")
  expect first.texts(css(".verdict .lead")) == ["Through, with 0.9 mm to spare."]
  expect progress(first) == ["0", "39", "39 points"]
  first.click("Notebook")
  expect totals(first) == ["86 points"] and unfinished(first) == ["3 of 5"]
  first.press("escape")
  first.click("Next cage")
  expect first.is_visible("The Curls") and first.is_visible("Batch 1 · Cage 4 of 5")
  expect progress(first) == ["0", "39", "47", "86 points"]
}
