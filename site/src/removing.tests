// Removing a batch: the question, and what changes at once. removed.tests has what comes after.
import test_tabs { BrowserTab, css, wait }
import ./picture/camera { Camera }
import ./player {
  choose, click_and_outwait_shield, color, in_view, let_it_land, look_at, open_game, play_batch,
  skip_turn, spot_of, tab_to, tries_in_1, tries_in_4711,
}
import ./reader { habits, names, progress, remove, totals }
import ./rules/cook
import ./rules/sample_tries { notebook_of, perfect, perfect_at }

with test_tabs

fn has_focus_in_notebook(tab: BrowserTab) -> Bool { tab.count(css(".notebook:focus-within")) == 1 }

test "a batch is removed only on a yes, and leaves the habits for good but not the best total" {
  set_time_limit(10m)
  tab = open_game()
  play_batch(tab, 1, tries_in_1)
  tab.visit("/?batch=4711")
  play_batch(tab, 4711, tries_in_4711)
  tab.click("Notebook")
  expect names(tab) == ["Batch 4711", "Batch 1"] and totals(tab) == ["207 points", "278 points"]
  expect habits(tab)[5..]
    == ["All together | 10 | 4 | 3 | 49 | 0.6 mm", "3 rim lessons", "2 sprawl lessons"]

  (page, saved) = (tab.texts(css(".notebook")), tab.stored(:local, "notebook"))
  for escapes in [false, true] {
    tab.click("Remove Batch 1")
    expect tab.is_visible("Remove Batch 1?")
    if escapes { tab.press("escape") } else { click_and_outwait_shield(tab, "Keep it") }
    expect not tab.is_visible("Remove Batch 1?") and tab.is_focused("Remove Batch 1")
    expect tab.texts(css(".notebook")) == page and tab.stored(:local, "notebook") == saved
  }

  remove(tab, "Batch 1")
  for _ in 0..2 {
    expect names(tab) == ["Batch 4711"]
    expect habits(tab)[0] == "The Trellis | 1 | 0 | 0 | 46 | 0.7 mm"
    expect habits(tab)[5..]
      == ["All together | 5 | 2 | 2 | 41 | 0.6 mm", "2 rim lessons", "1 sprawl lesson"]
    tab.click("Close the notebook")
    expect tab.is_visible("Your best batch scored 278.")
    tab.reload()
    tab.click("Notebook")
  }
}

test "the batch in play goes on as it was when it's removed, and its next try brings it back whole" {
  set_time_limit(5m)
  crown = cook.make_cage(:crown, 1)
  tab = open_game()
  play_batch(tab, 1, tries_in_1[..2])
  skip_turn(tab)
  choose(tab, crown, 1)
  tab.type("Berry size", "230")
  tab.hover("Try the berry")
  lens = Camera { round: Camera.facing(crown.openings[1].spot()).round.round(), up: 1.0 }.lens()
  spots = in_view(crown, lens).map(opening => spot_of(crown, opening, lens))
  colors = spots.map(spot => color(tab, spot))
  expect colors.count(pixel => pixel.b > 100) == 1

  tab.click("Notebook")
  remove(tab, "Batch 1")
  expect tab.is_visible("Nothing tried yet.") and has_focus_in_notebook(tab)
  click_and_outwait_shield(tab, "Close the notebook")
  tab.hover("Try the berry")
  wait(1s)
  expect spots.map(spot => color(tab, spot)) == colors
  expect tab.texts(css(".berry-size")) == ["23.0 mm"]
  expect progress(tab) == ["0", "39", "39 points"]

  tab.click("Try the berry")
  tab.click("Notebook")
  expect tab.is_visible("Nothing tried yet.")
  tab.press("escape")
  let_it_land()
  tab.click("Notebook")
  expect names(tab) == ["Batch 1"] and totals(tab) == ["86 points"] and tab.is_visible("3 of 5")
  expect habits(tab)[5..]
    == ["All together | 3 | 0 | 1 | 29 | 0.8 mm", "1 rim lesson", "1 sprawl lesson"]
}

test "a removal shows in another tab, whose next try doesn't undo it" {
  set_time_limit(5m)
  first = open_game()
  play_batch(first, 1, tries_in_1[..2])
  first.visit("/?batch=4711")
  second = open_game(batch: 4711)
  for tab in [first, second] { tab.click("Notebook") }
  expect names(second) == ["Batch 1"]
  remove(first, "Batch 1")
  expect second.is_visible("Nothing tried yet.")
  second.press("escape")
  play_batch(second, 4711, tries_in_4711[..1])
  second.click("Notebook")
  for tab in [first, second] {
    expect names(tab) == ["Batch 4711"]
    expect habits(tab)[5..]
      == ["All together | 1 | 0 | 0 | 46 | 0.7 mm", "1 rim lesson", "0 sprawl lessons"]
  }
}

test "two tabs that ask at once each remove only the batch that they named, and keep the focus" {
  set_time_limit(120s)
  saved = notebook_of(6, 9, [perfect])
  (first, second) = (open_game(saved: saved), open_game())
  for tab in [first, second] { tab.click("Notebook") }
  second.focus("Remove Batch 9")
  remove(first, "Batch 9")
  expect names(second).size == 3 and has_focus_in_notebook(second)

  (name, left) = each(("Batch 8", "Batch 7, Batch 6"), ("Batch 7", "Batch 6"))
  first.click("Remove Batch 8")
  second.click("Remove {name}")
  for tab in [first, second] { tab.click("Remove it") }
  for tab in [first, second] {
    expect names(tab).join(", ") == left and has_focus_in_notebook(tab)
  }
}

test "a look back goes on when its batch is removed, and so do the results" {
  set_time_limit(120s)
  tab = open_game(saved: notebook_of(1, 1, List.filled(5, perfect_at(266))))
  look_at(tab, css(".results li:first-child button"))
  tab.click(css(".ranking li:nth-child(2) button"))
  panel = tab.texts(css(".panel"))
  tab.click("Notebook")
  remove(tab, "Batch 1")
  tab.press("escape")
  expect tab.texts(css(".panel")) == panel
  expect tab.texts(css(".ranking [aria-pressed=true]")) == ["2nd 22.9 mm"]
  tab.click("Back to the game")
  expect tab.is_visible("Batch 1 · 500 of 500") and tab.is_visible("Your best batch scored 500.")
  tab.reload()
  expect tab.is_visible("Batch 1 · 500 of 500")
}

test "on a small phone, the keyboard removes a batch that was saved before gaps were recorded" {
  set_time_limit(120s)
  verdicts = `"verdicts":[{"rank":3,"gap":220,"widest":266,"berry":200,"passed":true}]`
  batches = [7, 8, 9].map(number => "\{\"number\":{number},{verdicts}}").join(",")
  tab = open_game(saved_text: `{"batches":[` + batches + `],"best":0}`, screen: (320, 450))
  for button in ["Notebook", "Remove Batch 8"] {
    tab_to(tab, button)
    tab.press("enter")
  }

  question = tab.bounding_box(css(".confirm"))
  expect question.x >= 0.0 and question.x + question.width <= 320.0
  expect tab.is_focused("Keep it") and not tab.overflows_horizontally(css(".confirm"))
  tab_to(tab, "Remove it")
  tab.press("enter")
  expect names(tab) == ["Batch 9", "Batch 7"]
  expect habits(tab)[5] == "All together | 2 | 0 | 0 | 29 | 2.0 mm"
  expect tab.is_focused(css(".batches h4", text: "Batch 7"))
  for box in ["html", ".notebook"] { expect not tab.overflows_horizontally(css(box)) }
}
