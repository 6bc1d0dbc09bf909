import json
import test_tabs { BrowserTab, css, wait }
import ./player { first_cage, launch, open_game, play, save }
import ./reader { names, open_and_read_names, progress, totals, unfinished }
import ./rules/cook
import ./rules/notebook { Batch, Notebook }
import ./rules/sample_tries { miss, notebook_of, perfect }
import ./rules/verdict { Verdict }

with test_tabs

const already_tried =
  "You'd already tried this cage in another tab, so the points are for that try."

fn title(tab: BrowserTab) -> Text { tab.texts(css(".panel h2")).join("") }
fn score(tab: BrowserTab) -> Text { tab.texts(css(".progress p")).join("") }

test "the score doesn't give the verdict away, and a reload in mid-flight gives no second try" {
  set_time_limit(120s)
  tab = open_game()
  launch(tab, first_cage(), 0, 300)
  wait(1s)
  expect score(tab) == "0 points" and title(tab) == "The Trellis"
  tab.reload()
  wait(3s)
  expect score(tab) == "30 points" and title(tab) == "The Fan"
}

test "when two tabs play the same cage, the first try stands" {
  set_time_limit(120s)
  cage = first_cage()
  (first, second) = (open_game(), open_game())
  play(first, cage, 1, 200)
  play(second, cage, 0, 266)
  expect second.texts(css(".points dd")) == ["0 of 30", "29 of 70"]
  expect second.is_visible(already_tried)
  second.click("Next cage")
  expect score(first) == "29 points" and score(second) == "29 points"
  expect title(first) == "The Trellis" and title(second) == "The Fan"
}

test "the points that are shown are those that count, whether or not the tab heard of the first try" {
  set_time_limit(120s)
  (berry, points) = each((133, 8), (200, 29), (266, 70))
  var elsewhere = Notebook()
  elsewhere.record(Batch(1, [Verdict { rank: 1, gap: 266, widest: 266, berry, passed: true }]))
  tab = open_game()
  tab.store(:local, "notebook", json.encode(elsewhere), is_heard: each(true, false))
  play(tab, first_cage(), 0, 200)
  expect tab.texts(css(".points dd")) == ["30 of 30", "{points} of 70"]
  expect score(tab) == "{30 + points} points"
  expect tab.is_visible(already_tried) == (berry != 200)
}

test "a tab that has been left behind catches up at its next cage" {
  set_time_limit(120s)
  behind = open_game()
  play(behind, first_cage(), 1, 200)
  play(open_game(), cook.make_cage(:fan, 1), 0, 217)
  behind.click("Next cage")
  expect score(behind) == "129 points" and title(behind) == "The Crown"
}

test "the score is kept for the visit even if it can't be saved" {
  set_time_limit(120s)
  tab = open_game()
  tab.set_storage_full(true)
  play(tab, first_cage(), 0, 266)
  tab.click("Next cage")
  expect score(tab) == "100 points" and title(tab) == "The Fan"
}

test "a batch goes on scoring if the site's data is cleared part of the way through" {
  set_time_limit(120s)
  tab = open_game()
  play(tab, first_cage(), 1, 200)
  tab.click("Next cage")
  tab.store(:local, "notebook", none)
  play(tab, cook.make_cage(:fan, 1), 0, 217)
  expect score(tab) == "129 points"
  tab.reload()
  expect score(tab) == "129 points" and title(tab) == "The Crown"
}

test "a notebook that can't be read is started afresh" {
  set_time_limit(120s)
  tab = open_game(saved_text: each("not a notebook", "[1, 2]"))
  expect title(tab) == "The Trellis" and score(tab) == "0 points"
  expect open_and_read_names(tab).is_empty()
  play(tab, first_cage(), 0, 266)
  tab.reload()
  expect title(tab) == "The Fan"
  tab.click("Notebook")
  expect names(tab) == ["Batch 1"] and totals(tab) == ["100 points"]
  expect unfinished(tab) == ["1 of 5"]
}

test "if another tab starts a cleared batch afresh, this one keeps its score until it tries a berry" {
  set_time_limit(120s)
  (tried_there, expected) = each((1, "0, 39, 39 points"), (2, "0, 0, 0 points"))
  tab = open_game(saved: notebook_of(1, 1, [perfect]))
  save(tab, notebook_of(1, 1, List.filled(tried_there, miss)))
  expect progress(tab) == ["100", "100 points"]
  play(tab, cook.make_cage(:fan, 1), 2, 180)
  expect progress(tab).join(", ") == expected
}

test "going on from a verdict takes up such a fresh start only if it has got further" {
  set_time_limit(120s)
  (tried_there, next, expected) = each((1, "The Fan", "29 points"), (2, "The Crown", "200 points"))
  tab = open_game()
  play(tab, first_cage(), 1, 200)
  save(tab, notebook_of(1, 1, List.filled(tried_there, perfect)))
  expect score(tab) == "29 points"
  tab.click("Next cage")
  expect title(tab) == next and score(tab) == expected
}

test "an address gives the batch that it names, and one with none or a nonsense one gets today's" {
  set_time_limit(120s)
  tab = open_game()
  expect tab.is_visible("Batch 1 · Cage 1 of 5")
  for (written, name) in [("99999999", "Batch 99999999"), ("007", "Batch 7")] {
    tab.visit("/?batch={written}")
    expect tab.is_visible("{name} · Cage 1 of 5")
  }

  for query in ["", "?batch=jam", "?batch=-4", "?batch=0", "?batch=1.5", "?batch=100000000"] {
    tab.visit("/{query}")
    expect tab.is_visible("Today's batch · Cage 1 of 5")
  }
}
