// Double taps and double clicks that close a dialog.
import test_tabs { BrowserTab, becomes_true, css, wait }
import vectors { Vec2, vec2 }
import ./player { open_on_screen }

with test_tabs

// Batch 1's Trellis has been tried, and a gap has been chosen in its Fan.
fn open_at_fan(has_touch: Bool) -> BrowserTab {
  tab = open_on_screen(390, 664, has_touch: has_touch)
  for key in ["g", "g", "up", "g"] { tab.press(key) }
  wait(7s)
  tab.press("g")
  expect becomes_true(30s, () => tab.is_visible("Turn the cage"))
  for key in ["g", "g", "up"] { tab.press(key) }
  wait(1s)
  tab
}

// It's scrolled into view first.
fn middle_of(tab: BrowserTab, target: Str) -> Vec2<F64> {
  tab.hover(target)
  box = tab.bounding_box(target)
  vec2(box.x + box.width / 2.0, box.y + box.height / 2.0)
}

// Presses whatever is at this place in the window.
fn press_at(tab: BrowserTab, place: Vec2<F64>, has_touch: Bool, held: Duration = 0s) {
  layers = [css(".confirm[open]"), css("dialog[open]"), css("main")]
  top = layers.first_where(layer => tab.count(layer) == 1) else panic("the page is blank")
  box = tab.bounding_box(top)
  (x, y) = (place.x - box.x, place.y - box.y)
  if has_touch {
    tab.finger_down(top, x, y)
  } else {
    tab.point_at(top, x, y)
    tab.pointer_down()
  }

  wait(held)
  if has_touch { tab.finger_up() } else { tab.pointer_up() }
}

fn berry(tab: BrowserTab) -> Text { tab.texts(css(".berry-size")).join("") }

test "a double tap on Carry on or Got it leaves the berry alone, and a later tap resizes it" {
  set_time_limit(5m)
  (opener, closer) = each(("Notebook", "Carry on with Batch 1"), ("How to play", "Got it"))
  tab = open_at_fan(true)
  saved = tab.stored(:local, "notebook")
  tab.tap(opener)
  wait(1s)
  place = middle_of(tab, closer)
  press_at(tab, place, true)
  wait(100ms)
  press_at(tab, place, true)
  wait(1s)
  expect tab.count(css("dialog[open]")) == 0 and berry(tab) == "15.0 mm"
  expect tab.is_visible("Now size a berry for it.") and tab.stored(:local, "notebook") == saved
  tab.tap("Berry size")
  expect berry(tab) == "21.5 mm"
}
