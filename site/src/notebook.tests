import json
import test_tabs { BrowserTab, becomes_true, css, wait }
import ./player { choose, first_cage, open_game, open_with, play, skip_turn }
import ./rules/cook
import ./rules/notebook { Notebook }
import ./rules/verdict { Verdict }

with test_tabs

const perfect = Verdict { rank: 1, gap: 200, widest: 200, berry: 200, passed: true }

fn names(tab: BrowserTab) -> List<Text> { tab.texts(css(".batches h4")) }
fn totals(tab: BrowserTab) -> List<Text> { tab.texts(css(".batches strong")) }

test "the notebook starts empty, and the turn and the keys wait while it's open" {
  set_time_limit(120s)
  tab = open_game()
  tab.click("Turn the cage")
  tab.click("Notebook")
  expect tab.is_visible("Nothing tried yet.")
  tab.press("g")
  wait(12s)
  tab.press("escape")
  expect tab.is_visible("Watch closely.") and not tab.is_visible("Nothing tried yet.")
  wait(10s)
  expect tab.is_visible("Pick the widest gap.")
}

test "a try is listed once its berry has landed, and an earlier batch can be carried on" {
  set_time_limit(5m)
  tab = open_game()
  play(tab, first_cage(), 1, 240)
  tab.click("Next cage")
  play(tab, cook.make_cage(:fan, 1), 2, 180)
  tab.visit("/?batch=20270108")
  skip_turn(tab)
  choose(tab, cook.make_cage(:trellis, 20270108), 0)
  tab.type("Berry size", "262")
  tab.click("Try the berry")
  tab.click("Notebook")
  wait(7s)
  expect names(tab) == ["Batch 1"] and totals(tab) == ["39 points"]
  expect tab.texts(css(".batches .domes li")) == ["0", "39"]
  expect tab.texts(css(".unfinished small")) == ["2 of 5"]

  tab.click("Close the notebook")
  wait(7s)
  tab.click("Notebook")
  expect names(tab) == ["Batch 20270108", "Batch 1"] and totals(tab) == ["100 points", "39 points"]
  expect tab.texts(css(".unfinished small")) == ["1 of 5", "2 of 5"]

  // This is the batch in play, so it stays at its verdict.
  tab.click("Carry on with Batch 20270108")
  expect names(tab).is_empty() and tab.is_visible("Through, with nothing to spare!")
  tab.click("Notebook")
  tab.click("Carry on with Batch 1")
  expect becomes_true(30s, () => tab.is_visible("Turn the cage"))
  expect tab.is_visible("Batch 1 · Cage 3 of 5") and tab.is_visible("The Crown")
}

test "a berry in flight doesn't move its batch up the list, or hide another tab's tries" {
  set_time_limit(120s)
  var saved = Notebook()
  saved.record(1, [perfect])
  saved.record(2, List.filled(5, perfect))
  tab = open_with(saved, 1)
  for key in ["g", "g", "up", "g"] { tab.press(key) }
  tab.click("Notebook")
  expect names(tab) == ["Batch 2", "Batch 1"] and totals(tab) == ["500 points", "100 points"]
  expect tab.texts(css(".unfinished small")) == ["1 of 5"]

  var elsewhere = json.decode<Notebook>(tab.stored(:local, "notebook") else "")
  elsewhere.record(3, [perfect])
  tab.store(:local, "notebook", json.encode(elsewhere))
  expect names(tab) == ["Batch 3", "Batch 2", "Batch 1"]
  tab.press("escape")
  wait(7s)
  tab.click("Notebook")
  expect names(tab) == ["Batch 3", "Batch 1", "Batch 2"]
  expect tab.texts(css(".unfinished small")) == ["1 of 5", "2 of 5"]
}

test "a try that couldn't be saved is listed for the visit" {
  set_time_limit(120s)
  tab = open_game()
  tab.set_storage_full(true)
  play(tab, first_cage(), 0, 266)
  tab.click("Notebook")
  expect totals(tab) == ["100 points"]
}
