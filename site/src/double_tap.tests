// Double taps and double clicks that close a dialog.
import test_tabs { BrowserTab, becomes_true, css, wait }
import vectors { Vec2, vec2 }
import ./player { choose_any_gap, let_it_land, open_game, try_any_gap }

with test_tabs

// Batch 1's Trellis has been tried, and a gap has been chosen in its Fan.
fn open_at_fan(has_touch: Bool) -> BrowserTab {
  tab = open_game(screen: (390, 664), has_touch: has_touch)
  try_any_gap(tab)
  let_it_land()
  tab.press("g")
  expect becomes_true(30s, () => tab.is_visible("Turn the cage"))
  choose_any_gap(tab)
  wait(1s)
  tab
}

// It's scrolled into view first.
fn middle_of(tab: BrowserTab, target: Str) -> Vec2<F64> {
  tab.hover(target)
  box = tab.bounding_box(target)
  vec2(box.x + box.width / 2.0, box.y + box.height / 2.0)
}

// Presses whatever is at this place in the window.
fn press_at(tab: BrowserTab, place: Vec2<F64>, has_touch: Bool, held: Duration = 0s) {
  layers = [css(".confirm[open]"), css("dialog[open]"), css("main")]
  top = layers.first_where(layer => tab.count(layer) == 1) else panic("the page is blank")
  box = tab.bounding_box(top)
  (x, y) = (place.x - box.x, place.y - box.y)
  if has_touch {
    tab.finger_down(top, x, y)
  } else {
    tab.point_at(top, x, y)
    tab.pointer_down()
  }

  wait(held)
  if has_touch { tab.finger_up() } else { tab.pointer_up() }
}

fn berry(tab: BrowserTab) -> Text { tab.texts(css(".berry-size")).join("") }

test "a double tap on Carry on or Got it leaves the berry alone, and a later tap resizes it" {
  set_time_limit(5m)
  (opener, closer) = each(("Notebook", "Carry on with Batch 1"), ("How to play", "Got it"))
  tab = open_at_fan(true)
  saved = tab.stored(:local, "notebook")
  tab.tap(opener)
  wait(1s)
  place = middle_of(tab, closer)
  press_at(tab, place, true)
  wait(100ms)
  press_at(tab, place, true)
  wait(1s)
  expect tab.count(css("dialog[open]")) == 0 and berry(tab) == "15.0 mm"
  expect tab.is_visible("Now size a berry for it.") and tab.stored(:local, "notebook") == saved
  tab.tap("Berry size")
  expect berry(tab) == "21.5 mm"
}

// The buttons that open each dialog, and the one that closes it, or none for a press outside it.
// The last one leaves the notebook empty.
const closings: List<(List<Text>, Text?)> = [
  (["How to play"], "Got it"),
  (["How to play"], none),
  (["Notebook"], "Close the notebook"),
  (["Notebook"], "Carry on with Batch 1"),
  (["Notebook"], css(".batches .domes button")),
  (["Notebook"], none),
  (["Notebook", "Remove Batch 1"], "Keep it"),
  (["Notebook", "Remove Batch 1"], "Remove it"),
]

const corner = vec2(2.0, 2.0)

test "however a press closes a dialog, no press in the next half second does anything" {
  set_time_limit(10m)
  has_touch = each(true, false)
  tab = open_at_fan(has_touch)
  slider = middle_of(tab, "Berry size")
  others = [css("#dome"), "Bigger berry", "Try the berry", "Notebook"].map(it => middle_of(tab, it))
  for (openers, closer) in closings {
    for opener in openers { tab.click(opener) }
    wait(1s)
    first = if closer is some(button) { middle_of(tab, button) } else { corner }
    press_at(tab, first, has_touch)
    wait(100ms)
    expect tab.count(css("dialog[open]")) == openers.size - 1
    (shown, focused) = (tab.screen(), tab.texts(css(":focus")))
    boxes = tab.bounding_boxes(css("main, dialog[open]"))
    for place in [first, corner] + others { press_at(tab, place, has_touch) }

    // This one starts just inside the limit, and ends after it.
    wait(350ms)
    press_at(tab, slider, has_touch, held: 200ms)
    wait(1s)
    expect tab.screen() == shown and tab.texts(css(":focus")) == focused
    expect tab.bounding_boxes(css("main, dialog[open]")) == boxes
    if openers.size == 2 { tab.press("escape") }
    if tab.is_visible("Back to the game") { tab.click("Back to the game") }
  }

  tab.press("g")
  let_it_land()
  expect tab.texts(css(".verdict p"))[1]
    == "Your blueberry was 15.0 mm, and your gap admits 18.9 mm. It's the 3rd widest."
}

test "keys work at once, and so does a press that can't be the second half of a double" {
  set_time_limit(5m)
  has_touch = each(true, false)
  tab = open_at_fan(has_touch)
  bigger = middle_of(tab, "Bigger berry")
  tab.click("How to play")
  press_at(tab, middle_of(tab, "Got it"), has_touch)
  tab.press("b")
  expect berry(tab) == "15.5 mm"
  wait(550ms)
  for _ in 0..2 { press_at(tab, bigger, has_touch) }
  expect berry(tab) == "16.5 mm"

  for (key, size) in [("escape", "17.0 mm"), ("enter", "17.5 mm")] {
    tab.click("How to play")
    tab.press_in("Got it", key)
    press_at(tab, bigger, has_touch)
    expect berry(tab) == size
  }
}
