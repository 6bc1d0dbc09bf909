// Every screen and dialog fits the window's width, with a mouse or with a finger's bigger controls.
import test_tabs { BrowserTab, becomes_true, css, wait }
import ./player { choose_any_gap, let_it_land, look_at, open_game, save, try_any_gap }
import ./reader { names }
import ./rules/notebook { Batch }
import ./rules/sample_tries { notebook_of, perfect, perfect_at }
import ./rules/verdict { Verdict }

with test_tabs

// They're common phones, both sides of each width at which the styles change, and one in between.
const widths = [320, 352, 353, 360, 390, 544, 545, 550, 640, 641, 832, 833]

// Nothing in the box scrolls sideways or is cut off, and the box is all in the window.
fn expect_to_fit(tab: BrowserTab, box: Str) {
  wait(1s)
  for width in widths {
    tab.resize(width, 664)
    expect not tab.overflows_horizontally(css("html, {box}, {box} .habits"))
    outer = tab.bounding_box(css(box))
    expect outer.x >= 0.0 and outer.x + outer.width <= F64(width)
    for part in tab.bounding_boxes(css("{box} :is(button, input, h2, h4, p, td, th, strong)")) {
      expect part.x >= outer.x and part.x + part.width <= outer.x + outer.width
    }
  }
}

test "each stage of a cage fits, and so does the help" {
  set_time_limit(5m)
  tab = open_game(screen: (320, 664), has_touch: each(true, false))
  expect_to_fit(tab, "main")
  choose_any_gap(tab)
  expect_to_fit(tab, "main")
  tab.press("g")
  expect becomes_true(30s, () => tab.is_visible("Next cage"))
  expect_to_fit(tab, "main")
  tab.click("How to play")
  expect_to_fit(tab, ".help")
}

test "the notebook fits, whether it's empty, has one try or is full" {
  set_time_limit(5m)
  tab = open_game(screen: (320, 664), has_touch: each(true, false))
  tab.click("Notebook")
  expect_to_fit(tab, ".notebook")

  tab.press("escape")
  try_any_gap(tab)
  let_it_land()
  tab.click("Notebook")
  expect names(tab) == ["Batch 1"]
  expect_to_fit(tab, ".notebook")

  // It has the longest names and the widest figures.
  roomy = Verdict { ..perfect_at(300), berry: 30 }
  save(tab, notebook_of(99_999_940, 99_999_999, [perfect, roomy, perfect, roomy]))
  expect names(tab).size == 60
  expect_to_fit(tab, ".notebook")
}

test "a finished batch fits in the notebook, and so do the question, the results and a look back" {
  set_time_limit(5m)
  var saved = notebook_of(1, 1, List.filled(5, perfect_at(266)))
  saved.record(Batch(99_999_999, List.filled(4, Verdict { ..perfect_at(266), berry: 30 })))
  tab = open_game(saved: saved, screen: (320, 664), has_touch: each(true, false))
  tab.click("Notebook")
  expect_to_fit(tab, ".notebook")
  tab.click("Remove Batch 99999999")
  expect_to_fit(tab, ".confirm")

  tab.reload()
  expect_to_fit(tab, "main")
  look_at(tab, css(".results li:first-child button"))
  expect_to_fit(tab, "main")
}
