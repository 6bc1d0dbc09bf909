import test_tabs { becomes_true, css, wait }
import ./player {
  after_turn, color, first_cage, in_view, let_it_land, open_cage, open_game, skip_turn, spot_of,
}
import ./reader { progress }
import ./rules/cook
import ./rules/recipe { Recipe }

with test_tabs

test "README.md's example plays as it's shown" {
  set_time_limit(120s)
  tab = open_game()
  tab.press("g")
  expect becomes_true(10s, () => tab.is_visible("Pick the widest gap."))
  for (key, times) in [("left", 20), ("up", 1), ("b", 20), ("g", 1)] {
    for _ in 0..times { tab.press(key) }
  }

  let_it_land()
  expect tab.texts(css(".verdict p")) == [
    "Through, with 1.6 mm to spare.",
    "Your gooseberry was 25.0 mm, and your gap admits 26.6 mm. You found the widest!",
  ]
  expect tab.texts(css(".points dd")) == ["30 of 30", "58 of 70"]
  expect progress(tab) == ["88", "88 points"]
}

test "the widest gap can be found and filled with the keyboard alone" {
  set_time_limit(120s)

  // This gap stands on the rim, so it's the first one up once it's at the front.
  aim = first_cage().openings[0].spot()
  steps = (aim.y.atan2(aim.x).floor_mod(tau) / spin_step).round().to_int_clamped()
  tab = open_game()
  for key in ["g", "g", "g"] { tab.press(key) }
  expect tab.is_visible("Pick the widest gap.")
  for _ in 0..steps { tab.press("left") }
  for key in ["left", "right", "up", "up", "down", "b", "b", "s", "g", "g"] { tab.press(key) }
  let_it_land()
  expect tab.texts(css(".verdict p"))[1]
    == "Your blueberry was 15.5 mm, and your gap admits 26.6 mm. You found the widest!"
  tab.key_down("g")
  wait(5s)
  tab.key_repeat("g")
  expect tab.is_visible("The Fan") and tab.is_visible("Turn the cage")
}

test "the keyboard reaches a widest gap that's part of the way up, or at the top" {
  set_time_limit(120s)
  (recipe, presses, width) = each(
    (Recipe.trellis, [("right", 17), ("up", 6)], "26.2"),
    (Recipe.curls, [("right", 21), ("up", 7)], "26.3"),
    (Recipe.nest, [("left", 13), ("down", 5)], "24.4"),
  )
  tab = open_cage(recipe, 20270108)
  for key in ["g", "g"] { tab.press(key) }
  for (key, times) in presses {
    for _ in 0..times { tab.press(key) }
  }

  tab.press("g")
  let_it_land()
  expect tab.texts(css(".verdict p"))[1]
    == "Your blueberry was 15.0 mm, and your gap admits {width} mm. You found the widest!"
}

test "the arrow keys bring every opening to the front, wherever a drag has left the plate" {
  set_time_limit(120s)
  cage = cook.make_cage(each(Recipe.all), each(1, 123))
  for start in [-tau, 0.05, 2.0] {
    var reached = Set<Int>()
    for step in 0..48 {
      front = cage.openings_up_from(start + F64(step) * spin_step)

      // If one were listed twice, the up key would go round in a circle.
      expect Set.of(front).size == front.size
      for opening in front { reached.add(opening) }
    }

    expect reached.size == cage.openings.size
  }
}

test "the slider keeps its own arrow keys, and the berry stays within its limits" {
  set_time_limit(120s)
  tab = open_game()
  skip_turn(tab)
  tab.press_in("Berry size", "right")
  expect tab.texts(css(".berry-size")) == ["15.1 mm"]
  tab.type("Berry size", "398")
  tab.press("b")
  expect tab.texts(css(".berry-size")) == ["40.0 mm"]
  tab.type("Berry size", "31")
  tab.click("Smaller berry")
  expect tab.texts(css(".berry-size")) == ["3.0 mm"]
}

test "the keys do nothing while the help is open" {
  set_time_limit(120s)
  tab = open_game()
  tab.click("How to play")
  expect tab.is_visible("Spin the plate left")
  tab.press("g")
  tab.click("Got it")
  expect tab.is_visible("Turn the cage")
}

test "the keys don't tilt a cage before its verdict" {
  set_time_limit(120s)
  cage = first_cage()
  spots = in_view(cage, after_turn()).map(opening => spot_of(cage, opening, after_turn()))
  tab = open_game()
  skip_turn(tab)
  colors = spots.map(spot => color(tab, spot))
  tab.press("shift+down")
  wait(2s)
  expect spots.map(spot => color(tab, spot)) == colors
}
