import test_tabs { becomes_true, css, wait }
import ./player { click_and_outwait_shield, first_cage, launch, let_it_land, open_game, play }
import ./reader { habits, names, totals, unfinished }
import ./rules/cook
import ./rules/notebook { Notebook }
import ./rules/sample_tries { miss, perfect }

with test_tabs

test "the notebook starts empty, and the turn and the keys wait while it's open" {
  set_time_limit(120s)
  tab = open_game()
  tab.click("Turn the cage")
  tab.click("Notebook")
  expect tab.is_visible("Nothing tried yet.")
  tab.press("g")
  wait(12s)
  tab.press("escape")
  expect tab.is_visible("Watch closely.") and not tab.is_visible("Nothing tried yet.")
  wait(10s)
  expect tab.is_visible("Pick the widest gap.")
}

test "a try is listed once its berry has landed, and an earlier batch can be carried on" {
  set_time_limit(5m)
  tab = open_game()
  play(tab, first_cage(), 1, 240)
  tab.click("Next cage")
  play(tab, cook.make_cage(:fan, 1), 2, 180)
  tab.visit("/?batch=20270108")
  launch(tab, cook.make_cage(:trellis, 20270108), 0, 262)
  tab.click("Notebook")

  // The berry waits for as long as the notebook is open.
  wait(7s)
  expect names(tab) == ["Batch 1"] and totals(tab) == ["39 points"]
  expect tab.texts(css(".batches .domes li")) == ["0", "39"]
  expect habits(tab)[5] == "All together | 2 | 0 | 1 | 20 | 0.9 mm"
  expect unfinished(tab) == ["2 of 5"]

  tab.click("Close the notebook")
  let_it_land()
  tab.click("Notebook")
  expect names(tab) == ["Batch 20270108", "Batch 1"] and totals(tab) == ["100 points", "39 points"]
  expect unfinished(tab) == ["1 of 5", "2 of 5"]
  expect habits(tab) == [
    "The Trellis | 2 | 1 | 1 | 50 | 0.0 mm",
    "The Fan | 1 | 0 | 0 | 39 | 0.9 mm",
    "The Crown | 0 | 0 | 0 | – | –",
    "The Curls | 0 | 0 | 0 | – | –",
    "The Nest | 0 | 0 | 0 | – | –",
    "All together | 3 | 1 | 1 | 46 | 0.5 mm",
    "1 rim lesson",
    "1 sprawl lesson",
  ]

  // This is the batch in play, so it stays at its verdict.
  click_and_outwait_shield(tab, "Carry on with Batch 20270108")
  expect names(tab).is_empty() and tab.is_visible("Through, with nothing to spare!")
  tab.click("Notebook")
  tab.click("Carry on with Batch 1")
  expect becomes_true(30s, () => tab.is_visible("Turn the cage"))
  expect tab.is_visible("Batch 1 · Cage 3 of 5") and tab.is_visible("The Crown")
}

test "a try that couldn't be saved is listed for the visit" {
  set_time_limit(120s)
  tab = open_game()
  tab.set_storage_full(true)
  play(tab, first_cage(), 0, 266)
  tab.click("Notebook")
  expect totals(tab) == ["100 points"]
}

test "a full notebook opens at once, and counts only the batches that it keeps" {
  set_time_limit(120s)
  var saved = Notebook()
  saved.record(Batch(1, [miss]))
  for number in 2..=61 { saved.record(Batch(number, List.filled(5, perfect))) }
  tab = open_game(saved: saved)
  tab.click("Notebook")
  expect names(tab).size == 60 and names(tab).last() == "Batch 2"
  expect habits(tab)[5] == "All together | 300 | 300 | 0 | 100 | 0.0 mm"
}
