import test_tabs { BrowserTab, css, wait }
import vectors { vec2 }
import ./player { color, open_game, skip_turn }

with test_tabs

test "the cage waits to be turned, turns for nine seconds, and then asks for a gap" {
  set_time_limit(120s)
  tab = open_game()
  wait(12s)
  tab.click("Turn the cage")
  wait(8s)
  expect tab.is_visible("Watch closely.")
  wait(2s)
  expect tab.is_visible("Pick the widest gap.")
}

test "the turn isn't used up while the tab is hidden" {
  set_time_limit(120s)
  tab = open_game()
  tab.click("Turn the cage")
  tab.hide()
  wait(1m)
  tab.show()
  wait(1s)
  expect tab.is_visible("Watch closely.")
}

test "the turn isn't used up while the help covers it" {
  set_time_limit(120s)
  tab = open_game()
  tab.click("Turn the cage")
  tab.click("How to play")
  wait(12s)
  tab.click("Got it")
  expect tab.is_visible("Watch closely.")
}

test "on a small phone that's held sideways, the turn isn't scrolled out of sight" {
  set_time_limit(120s)
  tab = open_game(screen: (568, 320))
  tab.click("Turn the cage")
  wait(1s)
  expect tab.bounding_box(css("#dome")).y > -1.0
}

// The whole picture is in the window, and what's playing waits for the help to be closed.
fn expect_to_be_seen(tab: BrowserTab, caption: Str, window_height: Int) {
  wait(500ms)
  picture = tab.bounding_box(css("#dome"))
  expect picture.y > -1.0 and picture.y + picture.height < F64(window_height + 1)
  tab.click("How to play")
  wait(10s)
  tab.press("escape")
  expect tab.is_visible(caption)
  wait(10s)
  expect not tab.is_visible(caption)
}

test "the turn and the berry's flight are seen on any screen, wherever the page was scrolled to" {
  set_time_limit(120s)
  (width, height) = each((320, 450), (640, 300), (844, 340), (1280, 600))
  tab = open_game(screen: (width, height))
  tab.scroll_by("Turn the cage", 0.0, 1000.0)
  tab.press("g")
  expect_to_be_seen(tab, "Watch closely.", height)
  tab.press("up")
  tab.click("Try the berry")
  expect_to_be_seen(tab, "Gently does it…", height)
}

// The dome's upper half has nothing behind it, so it can be seen through once the bowl has gone.
fn has_bowl(tab: BrowserTab) -> Bool {
  [400.0, 440.0, 480.0, 520.0].all(x => color(tab, vec2(x, 290.0)).a == 255)
}

test "the cage is made over a bowl, unless the player asks for less motion" {
  set_time_limit(120s)
  tab = open_game()
  expect has_bowl(tab)
  wait(4s)
  expect not has_bowl(tab)
  tab.set_reduced_motion(true)
  tab.reload()
  wait(500ms)
  expect not has_bowl(tab)
}

test "on a phone, the cage and all that's needed to try a berry fit on one screen" {
  set_time_limit(120s)
  tab = open_game()
  tab.resize(375, 700)
  skip_turn(tab)
  button = tab.bounding_box("Try the berry")
  expect tab.bounding_box(css("#dome")).y >= 0.0 and button.y + button.height <= 700.0
  expect not tab.overflows_horizontally(css("html"))
  expect tab.attribute(css("#dome"), "width") == "375"
}

test "clicking and typing at random breaks nothing" {
  set_time_limit(120s)
  tab = open_game()
  tab.run_random_steps(40)
  expect tab.count(css("#dome")) == 1
}
