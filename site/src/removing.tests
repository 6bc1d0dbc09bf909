// Removing a batch from the notebook.
import test_tabs { BrowserTab, css, wait }
import ./picture/camera { Camera }
import ./player {
  choose, click_and_outwait_shield, color, in_view, launch, let_it_land, look_at, open_cage,
  open_game, play, play_batch, save, saved_in, skip_turn, spot_of, tab_to, tries_in_1,
  tries_in_4711, try_any_gap,
}
import ./reader { habits, names, open_and_read_names, open_and_remove, progress, remove, totals }
import ./rules/cook
import ./rules/notebook { Notebook }
import ./rules/sample_tries { notebook_of, perfect, perfect_at }

with test_tabs

fn has_focus_in_notebook(tab: BrowserTab) -> Bool { tab.count(css(".notebook:focus-within")) == 1 }

test "a batch is removed only on a yes, and leaves the habits for good but not the best total" {
  set_time_limit(10m)
  tab = open_game()
  play_batch(tab, 1, tries_in_1)
  tab.visit("/?batch=4711")
  play_batch(tab, 4711, tries_in_4711)
  tab.click("Notebook")
  expect names(tab) == ["Batch 4711", "Batch 1"] and totals(tab) == ["207 points", "278 points"]
  expect habits(tab)[5..]
    == ["All together | 10 | 4 | 3 | 49 | 0.6 mm", "3 rim lessons", "2 sprawl lessons"]

  (page, saved) = (tab.texts(css(".notebook")), tab.stored(:local, "notebook"))
  for escapes in [false, true] {
    tab.click("Remove Batch 1")
    expect tab.is_visible("Remove Batch 1?")
    if escapes { tab.press("escape") } else { click_and_outwait_shield(tab, "Keep it") }
    expect not tab.is_visible("Remove Batch 1?") and tab.is_focused("Remove Batch 1")
    expect tab.texts(css(".notebook")) == page and tab.stored(:local, "notebook") == saved
  }

  remove(tab, "Batch 1")
  for _ in 0..2 {
    expect names(tab) == ["Batch 4711"]
    expect habits(tab)[0] == "The Trellis | 1 | 0 | 0 | 46 | 0.7 mm"
    expect habits(tab)[5..]
      == ["All together | 5 | 2 | 2 | 41 | 0.6 mm", "2 rim lessons", "1 sprawl lesson"]
    tab.click("Close the notebook")
    expect tab.is_visible("Your best batch scored 278.")
    tab.reload()
    tab.click("Notebook")
  }
}

test "the batch in play goes on as it was when it's removed, and its next try brings it back whole" {
  set_time_limit(5m)
  crown = cook.make_cage(:crown, 1)
  tab = open_game()
  play_batch(tab, 1, tries_in_1[..2])
  skip_turn(tab)
  choose(tab, crown, 1)
  tab.type("Berry size", "230")
  tab.hover("Try the berry")
  lens = Camera { round: Camera.facing(crown.openings[1].spot()).round.round(), up: 1.0 }.lens()
  spots = in_view(crown, lens).map(opening => spot_of(crown, opening, lens))
  colors = spots.map(spot => color(tab, spot))
  expect colors.count(pixel => pixel.b > 100) == 1

  tab.click("Notebook")
  remove(tab, "Batch 1")
  expect tab.is_visible("Nothing tried yet.") and has_focus_in_notebook(tab)
  click_and_outwait_shield(tab, "Close the notebook")
  tab.hover("Try the berry")
  wait(1s)
  expect spots.map(spot => color(tab, spot)) == colors
  expect tab.texts(css(".berry-size")) == ["23.0 mm"]
  expect progress(tab) == ["0", "39", "39 points"]

  tab.click("Try the berry")
  tab.click("Notebook")
  expect tab.is_visible("Nothing tried yet.")
  tab.press("escape")
  let_it_land()
  tab.click("Notebook")
  expect names(tab) == ["Batch 1"] and totals(tab) == ["86 points"] and tab.is_visible("3 of 5")
  expect habits(tab)[5..]
    == ["All together | 3 | 0 | 1 | 29 | 0.8 mm", "1 rim lesson", "1 sprawl lesson"]
}

test "a batch can't be removed while its berry flies, but another goes at once" {
  set_time_limit(5m)
  tab = open_game()
  play_batch(tab, 1, tries_in_1[..2])
  tab.visit("/?batch=4711")
  play_batch(tab, 4711, tries_in_4711[..1])
  launch(tab, cook.make_cage(:fan, 4711), 3, 200)
  tab.click("Notebook")
  expect totals(tab) == ["46 points", "39 points"]
  expect tab.texts(css(".unfinished small")) == ["1 of 5", "2 of 5"]
  expect tab.is_disabled("Remove Batch 4711")
  remove(tab, "Batch 1")
  expect names(tab) == ["Batch 4711"] and habits(tab)[5] == "All together | 1 | 0 | 0 | 46 | 0.7 mm"

  tab.press("escape")
  let_it_land()
  tab.click("Notebook")
  expect names(tab) == ["Batch 4711"] and tab.is_visible("2 of 5")
  expect habits(tab)[5] == "All together | 2 | 0 | 1 | 23 | 0.7 mm"
  remove(tab, "Batch 4711")
  expect tab.is_visible("Nothing tried yet.")
}

test "while a berry flies in a full notebook, just the batches that are removed go, in any tab" {
  set_time_limit(120s)
  saved = notebook_of(2, 61, [perfect])
  tab = open_game(saved: saved)
  try_any_gap(tab)
  tab.click("Notebook")
  var elsewhere = saved_in(tab)
  elsewhere.remove(60)
  save(tab, elsewhere)
  remove(tab, "Batch 3")
  expect names(tab)[..2] == ["Batch 61", "Batch 59"] and names(tab)[56..] == ["Batch 4", "Batch 2"]

  // This one has already left storage, to make room for the flying berry's batch.
  remove(tab, "Batch 2")
  expect names(tab)[56..] == ["Batch 4"]
}

test "a removal shows in another tab, whose next try doesn't undo it" {
  set_time_limit(5m)
  first = open_game()
  play_batch(first, 1, tries_in_1[..2])
  first.visit("/?batch=4711")
  second = open_cage(:trellis, 4711)
  for tab in [first, second] { tab.click("Notebook") }
  expect names(second) == ["Batch 1"]
  remove(first, "Batch 1")
  expect second.is_visible("Nothing tried yet.")
  second.press("escape")
  play_batch(second, 4711, tries_in_4711[..1])
  second.click("Notebook")
  for tab in [first, second] {
    expect names(tab) == ["Batch 4711"]
    expect habits(tab)[5..]
      == ["All together | 1 | 0 | 0 | 46 | 0.7 mm", "1 rim lesson", "0 sprawl lessons"]
  }
}

test "two tabs that ask at once each remove only the batch that they named, and keep the focus" {
  set_time_limit(120s)
  saved = notebook_of(6, 9, [perfect])
  (first, second) = (open_game(saved: saved), open_game())
  for tab in [first, second] { tab.click("Notebook") }
  second.focus("Remove Batch 9")
  remove(first, "Batch 9")
  expect names(second).size == 3 and has_focus_in_notebook(second)

  (name, left) = each(("Batch 8", "Batch 7, Batch 6"), ("Batch 7", "Batch 6"))
  first.click("Remove Batch 8")
  second.click("Remove {name}")
  for tab in [first, second] { tab.click("Remove it") }
  for tab in [first, second] {
    expect names(tab).join(", ") == left and has_focus_in_notebook(tab)
  }
}

test "a look back goes on when its batch is removed, and so do the results" {
  set_time_limit(120s)
  tab = open_game(saved: notebook_of(1, 1, List.filled(5, perfect_at(266))))
  look_at(tab, css(".results li:first-child button"))
  tab.click(css(".ranking li:nth-child(2) button"))
  panel = tab.texts(css(".panel"))
  tab.click("Notebook")
  remove(tab, "Batch 1")
  tab.press("escape")
  expect tab.texts(css(".panel")) == panel
  expect tab.texts(css(".ranking [aria-pressed=true]")) == ["2nd 22.9 mm"]
  tab.click("Back to the game")
  expect tab.is_visible("Batch 1 · 500 of 500") and tab.is_visible("Your best batch scored 500.")
  tab.reload()
  expect tab.is_visible("Batch 1 · 500 of 500")
}

test "on a small phone, the keyboard removes a batch that was saved before gaps were recorded" {
  set_time_limit(120s)
  verdicts = `"verdicts":[{"rank":3,"gap":220,"widest":266,"berry":200,"passed":true}]`
  batches = [7, 8, 9].map(number => "\{\"number\":{number},{verdicts}}").join(",")
  tab = open_game(saved_text: `{"batches":[` + batches + `],"best":0}`, screen: (320, 450))
  for button in ["Notebook", "Remove Batch 8"] {
    tab_to(tab, button)
    tab.press("enter")
  }

  question = tab.bounding_box(css(".confirm"))
  expect question.x >= 0.0 and question.x + question.width <= 320.0
  expect tab.is_focused("Keep it") and not tab.overflows_horizontally(css(".confirm"))
  tab_to(tab, "Remove it")
  tab.press("enter")
  expect names(tab) == ["Batch 9", "Batch 7"]
  expect habits(tab)[5] == "All together | 2 | 0 | 0 | 29 | 2.0 mm"
  expect tab.is_focused(css(".batches h4", text: "Batch 7"))
  for box in ["html", ".notebook"] { expect not tab.overflows_horizontally(css(box)) }
}

test "another tab's tries stand, and a repeat doesn't list a removed batch even if storage is cleared" {
  set_time_limit(5m)
  (is_removed, is_cleared) = each((true, false), (false, true), (true, true))
  var saved = Notebook()
  saved.record(1, [perfect])
  tab = open_game(saved: saved)
  saved.record(1, List.filled(3, perfect))
  save(tab, saved)
  tab.click("Notebook")
  expect totals(tab) == ["300 points"]
  if is_removed { remove(tab, "Batch 1") }
  if is_cleared { save(tab, Notebook()) }
  expect tab.is_visible("Nothing tried yet.")
  tab.press("escape")
  expect tab.is_visible("The Fan") and tab.texts(css(".progress button")) == ["100"]
  play(tab, cook.make_cage(:fan, 1), 2, 180)
  expect tab.has_text(css(".panel"), "You'd already tried this cage in another tab")
  tab.reload()
  expect tab.is_visible("The Curls") and progress(tab).last() == "300 points"
  tab.click("Notebook")
  if is_removed {
    expect tab.is_visible("Nothing tried yet.")
  } else {
    expect totals(tab) == ["300 points"] and tab.is_visible("3 of 5")
  }
}

test "a finished batch that's removed opens at its results, and looking back doesn't list it" {
  set_time_limit(5m)
  first = open_game()
  play_batch(first, 1, tries_in_1)
  first.click("Notebook")
  first.click("Remove Batch 1")
  question = first.texts(css(".confirm :is(h2, p)"))
  first.click("Remove it")
  first.reload()
  for tab in [first, open_game()] {
    expect tab.is_visible("Batch 1 · 278 of 500") and tab.is_visible("Your best batch scored 278.")
    expect not tab.is_visible("Turn the cage") and open_and_read_names(tab).is_empty()
    look_at(tab, css(".results li:nth-child(2) button"))
    expect tab.is_visible("The Fan") and tab.texts(css(".points dd")) == ["0 of 30", "39 of 70"]
    expect open_and_read_names(tab).is_empty()
    tab.click("Back to the game")
    expect open_and_read_names(tab).is_empty()
  }

  expect question == ["Remove Batch 1?", "Its first tries still stand."]
}

test "a removed batch opens at its next cage, and comes back whole when a berry lands there" {
  set_time_limit(5m)
  first = open_game()
  play_batch(first, 1, tries_in_1[..2])
  open_and_remove(first, "Batch 1")
  first.visit("/?batch=4711")
  play_batch(first, 4711, tries_in_4711[..1])

  tab = open_game()
  expect tab.is_visible("Batch 1 · Cage 3 of 5") and tab.is_visible("The Crown")
  expect progress(tab) == ["0", "39", "39 points"] and open_and_read_names(tab) == ["Batch 4711"]
  launch(tab, cook.make_cage(:crown, 1), 1, 230)
  expect open_and_read_names(tab) == ["Batch 4711"] and tab.is_visible("Gently does it…")
  let_it_land()
  tab.click("Notebook")
  expect names(tab) == ["Batch 1", "Batch 4711"] and totals(tab) == ["86 points", "46 points"]
  expect tab.texts(css(".unfinished small")) == ["3 of 5", "1 of 5"]
  expect habits(tab)[5..]
    == ["All together | 4 | 0 | 1 | 33 | 0.8 mm", "2 rim lessons", "1 sprawl lesson"]
}

test "trying a cage that another tab had tried doesn't bring a removed batch back" {
  set_time_limit(5m)
  (first, second) = (open_game(), open_game())
  play_batch(second, 1, tries_in_1)
  open_and_remove(first, "Batch 1")
  play(first, cook.make_cage(:trellis, 1), 0, 266)
  expect first.has_text(css(".panel"), "You'd already tried this cage in another tab")
  expect first.texts(css(".points dd")) == ["0 of 30", "0 of 70"]
  first.click("Next cage")
  expect first.is_visible("Batch 1 · 278 of 500")
  for tab in [first, second] { expect open_and_read_names(tab).is_empty() }
}

test "of two tabs at a removed batch's last cage, the first to try it sets the total" {
  set_time_limit(5m)
  nest = cook.make_cage(:nest, 1)
  first = open_game()
  play_batch(first, 1, tries_in_1[..4])
  open_and_remove(first, "Batch 1")
  second = open_game()
  expect second.is_visible("The Nest") and progress(second).last() == "186 points"

  for (player, berry) in [(first, 260), (second, 270)] {
    play(player, nest, 0, berry)
    expect player.texts(css(".points dd")) == ["30 of 30", "62 of 70"]
    player.click("See your results")
    expect player.is_visible("Your best batch scored 278.")
    for tab in [first, second] {
      tab.click("Notebook")
      expect names(tab) == ["Batch 1"] and totals(tab) == ["278 points"]
      tab.press("escape")
    }
  }
}

test "a removed batch keeps its place among the last 60, and frees no room" {
  set_time_limit(5m)
  removed = each(30, 2)
  saved = notebook_of(2, 61, [perfect])
  tab = open_game(saved: saved)
  open_and_remove(tab, "Batch {removed}")
  play_batch(tab, 1, tries_in_1[..1])
  older = List.filled_by(59, i => 61 - i).filter(number => number != removed)
  expect open_and_read_names(tab) == ["Batch 1"] + older.map(number => "Batch {number}")
  for (batch, cage) in [(30, 2), (2, 1)] {
    tab.visit("/?batch={batch}")
    expect tab.is_visible("Batch {batch} · Cage {cage} of 5")
  }
}
