import test_tabs { css }
import vectors { vec2 }
import ./player { choose, click_at, first_cage, let_it_land, open_cage, open_game, play, skip_turn }
import ./reader { progress, totals }
import ./rules/cook

with test_tabs

// The figures in these tests are worked out by hand from these widths.
expect first_cage().openings[..4].map(opening => opening.width) == [266, 229, 220, 220]

test "the widest gap, filled exactly, scores in full" {
  set_time_limit(120s)
  tab = open_game()
  play(tab, first_cage(), 0, 266)
  expect tab.texts(css(".verdict p")) == [
    "Through, with nothing to spare!",
    "Your gooseberry was 26.6 mm, and your gap admits 26.6 mm. You found the widest!",
  ]
  expect tab.texts(css(".points dd")) == ["30 of 30", "70 of 70"]
}

test "a berry through the runner-up scores by its weight" {
  set_time_limit(120s)
  tab = open_game()
  play(tab, first_cage(), 1, 200)
  expect tab.texts(css(".verdict p")) == [
    "Through, with 2.9 mm to spare.",
    "Your cranberry was 20.0 mm, and your gap admits 22.9 mm. It's the 2nd widest.",
    "The widest was down by the rim, where gaps look squashed.",
  ]
  expect tab.texts(css(".points dd")) == ["0 of 30", "29 of 70"]
}

test "a tiny berry scores nothing, and one a tenth bigger scores a single point" {
  set_time_limit(120s)
  (berry, spare, points) = each((64, "16.5 mm", "0 points"), (65, "16.4 mm", "1 point"))
  tab = open_game()
  play(tab, first_cage(), 1, berry)
  expect tab.texts(css(".verdict .lead")) == ["Through, with {spare} to spare."]
  expect progress(tab).last() == points and tab.is_visible("The Trellis, Batch 1, {points}")
  tab.click("Notebook")
  expect totals(tab) == [points]
}

test "a berry that's a tenth too big is stopped, and comes back to its saucer" {
  set_time_limit(120s)
  tab = open_game()
  play(tab, first_cage(), 0, 267)
  expect tab.texts(css(".verdict .lead")) == ["Too big by 0.1 mm."]
  expect tab.texts(css(".points dd")) == ["30 of 30", "0 of 70"]
  expect player.color(tab, vec2(868.0, 748.0)).g > 120
}

test "a berry can't be tried without a gap, and a click during its flight changes nothing" {
  set_time_limit(120s)
  cage = first_cage()
  tab = open_game()
  skip_turn(tab)
  expect tab.is_disabled("Try the berry")
  choose(tab, cage, 3)
  tab.click("Bigger berry")
  tab.click("Try the berry")
  click_at(tab, vec2(470.0, 300.0))
  let_it_land()
  expect tab.texts(css(".verdict p"))[1]
    == "Your blueberry was 15.5 mm, and your gap admits 22.0 mm. It's the 3rd widest."
}

test "a gap that's high up and sprawls gets the rim lesson, and then the sprawl lesson" {
  set_time_limit(120s)
  tab = open_cage(:curls, 20270123)
  play(tab, cook.make_cage(:curls, 20270123), 2, 190)
  expect tab.texts(css(".verdict p"))[1..] == [
    "Your cranberry was 19.0 mm, and your gap admits 19.7 mm. It's the 3rd widest.",
    "The widest was down by the rim, where gaps look squashed.",
    "Yours has more area, but less room for a round berry.",
  ]
}
