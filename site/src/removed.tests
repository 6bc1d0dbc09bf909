// A batch that has been removed: where it opens, what brings it back, and when it's forgotten.
import test_tabs { css }
import ./player {
  launch, let_it_land, look_at, open_game, play, play_batch, save, tries_in_1, tries_in_4711,
}
import ./reader {
  habits, names, open_and_read_names, open_and_remove, progress, remove, totals, unfinished,
}
import ./rules/cook
import ./rules/notebook { Batch, Notebook }
import ./rules/sample_tries { notebook_of, perfect }

with test_tabs

test "a finished batch that's removed opens at its results, and looking back doesn't list it" {
  set_time_limit(5m)
  first = open_game()
  play_batch(first, 1, tries_in_1)
  first.click("Notebook")
  first.click("Remove Batch 1")
  question = first.texts(css(".confirm :is(h2, p)"))
  first.click("Remove it")
  first.reload()
  for tab in [first, open_game()] {
    expect tab.is_visible("Batch 1 · 278 of 500") and tab.is_visible("Your best batch scored 278.")
    expect not tab.is_visible("Turn the cage") and open_and_read_names(tab).is_empty()
    look_at(tab, css(".results li:nth-child(2) button"))
    expect tab.is_visible("The Fan") and tab.texts(css(".points dd")) == ["0 of 30", "39 of 70"]
    expect open_and_read_names(tab).is_empty()
    tab.click("Back to the game")
    expect open_and_read_names(tab).is_empty()
  }

  expect question == ["Remove Batch 1?", "Its first tries still stand."]
}

test "a removed batch opens at its next cage, and comes back whole when a berry lands there" {
  set_time_limit(5m)
  first = open_game()
  play_batch(first, 1, tries_in_1[..2])
  open_and_remove(first, "Batch 1")
  first.visit("/?batch=4711")
  play_batch(first, 4711, tries_in_4711[..1])

  tab = open_game()
  expect tab.is_visible("Batch 1 · Cage 3 of 5") and tab.is_visible("The Crown")
  expect progress(tab) == ["0", "39", "39 points"] and open_and_read_names(tab) == ["Batch 4711"]
  launch(tab, cook.make_cage(:crown, 1), 1, 230)
  expect open_and_read_names(tab) == ["Batch 4711"] and tab.is_visible("Gently does it…")
  let_it_land()
  tab.click("Notebook")
  expect names(tab) == ["Batch 1", "Batch 4711"] and totals(tab) == ["86 points", "46 points"]
  expect unfinished(tab) == ["3 of 5", "1 of 5"]
  expect habits(tab)[5..]
    == ["All together | 4 | 0 | 1 | 33 | 0.8 mm", "2 rim lessons", "1 sprawl lesson"]
}

test "trying a cage that another tab had tried doesn't bring a removed batch back" {
  set_time_limit(5m)
  (first, second) = (open_game(), open_game())
  play_batch(second, 1, tries_in_1)
  open_and_remove(first, "Batch 1")
  play(first, cook.make_cage(:trellis, 1), 0, 266)
  expect first.has_text(css(".panel"), "You'd already tried this cage in another tab")
  expect first.texts(css(".points dd")) == ["0 of 30", "0 of 70"]
  first.click("Next cage")
  expect first.is_visible("Batch 1 · 278 of 500")
  for tab in [first, second] { expect open_and_read_names(tab).is_empty() }
}

test "another tab's tries stand, and a repeat doesn't list a removed batch even if storage is cleared" {
  set_time_limit(5m)
  (is_removed, is_cleared) = each((true, false), (false, true), (true, true))
  var saved = Notebook()
  saved.record(Batch(1, [perfect]))
  tab = open_game(saved: saved)
  saved.record(Batch(1, List.filled(3, perfect)))
  save(tab, saved)
  tab.click("Notebook")
  expect totals(tab) == ["300 points"]
  if is_removed { remove(tab, "Batch 1") }
  if is_cleared { save(tab, Notebook()) }
  expect tab.is_visible("Nothing tried yet.")
  tab.press("escape")
  expect tab.is_visible("The Fan") and tab.texts(css(".progress button")) == ["100"]
  play(tab, cook.make_cage(:fan, 1), 2, 180)
  expect tab.has_text(css(".panel"), "You'd already tried this cage in another tab")
  tab.reload()
  expect tab.is_visible("The Curls") and progress(tab).last() == "300 points"
  tab.click("Notebook")
  if is_removed {
    expect tab.is_visible("Nothing tried yet.")
  } else {
    expect totals(tab) == ["300 points"] and tab.is_visible("3 of 5")
  }
}

test "a first try brings a removed batch back whole, even if storage is cleared" {
  set_time_limit(5m)
  tab = open_game()
  play_batch(tab, 1, tries_in_1[..1])
  open_and_remove(tab, "Batch 1")
  tab.store(:local, "notebook", none)
  play(tab, cook.make_cage(:fan, 1), 2, 180)
  for reloads in [false, true] {
    if reloads { tab.reload() }
    tab.click("Notebook")
    expect names(tab) == ["Batch 1"] and totals(tab) == ["39 points"]
    expect unfinished(tab) == ["2 of 5"]
    expect habits(tab)[5] == "All together | 2 | 0 | 1 | 20 | 0.9 mm"
  }

  tab.press("escape")
  expect tab.is_visible("The Crown")
}

test "of two tabs at a removed batch's last cage, the first to try it sets the total" {
  set_time_limit(5m)
  nest = cook.make_cage(:nest, 1)
  first = open_game()
  play_batch(first, 1, tries_in_1[..4])
  open_and_remove(first, "Batch 1")
  second = open_game()
  expect second.is_visible("The Nest") and progress(second).last() == "186 points"

  for (player, berry) in [(first, 260), (second, 270)] {
    play(player, nest, 0, berry)
    expect player.texts(css(".points dd")) == ["30 of 30", "62 of 70"]
    player.click("See your results")
    expect player.is_visible("Your best batch scored 278.")
    for tab in [first, second] {
      tab.click("Notebook")
      expect names(tab) == ["Batch 1"] and totals(tab) == ["278 points"]
      tab.press("escape")
    }
  }
}

test "a removed batch keeps its place among the last 60, and frees no room" {
  set_time_limit(5m)
  removed = each(30, 2)
  saved = notebook_of(2, 61, [perfect])
  tab = open_game(saved: saved)
  open_and_remove(tab, "Batch {removed}")
  play_batch(tab, 1, tries_in_1[..1])
  older = List.filled_by(59, i => 61 - i).filter(number => number != removed)
  expect open_and_read_names(tab) == ["Batch 1"] + older.map(number => "Batch {number}")
  for (batch, cage) in [(30, 2), (2, 1)] {
    tab.visit("/?batch={batch}")
    expect tab.is_visible("Batch {batch} · Cage {cage} of 5")
  }
}
