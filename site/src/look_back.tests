import test_tabs { BrowserTab, becomes_true, css, wait }
import ./picture/camera { Lens }
import ./player {
  after_turn, choose, click_at, color, drag_by, first_cage, habits, in_view, open_game, play,
  skip_turn, spot_of,
}

with test_tabs

fn look_at(tab: BrowserTab, target: Str) {
  tab.click(target)
  expect becomes_true(30s, () => tab.is_visible("Looking back") and tab.count(css(".points")) == 1)
}

fn measured(tab: BrowserTab) -> List<Text> { tab.texts(css(".ranking [aria-pressed=true]")) }

test "a whole batch is listed and summed up, and one of its cages is studied after a reload" {
  set_time_limit(5m)
  cages = Recipe.all.map(recipe => cook.make_cage(recipe, 1))
  tab = open_game()
  for i, (opening, berry, lessons) in [
    (1, 240, 1), (2, 180, 1), (1, 230, 0), (0, 297, 0), (0, 260, 0),
  ] {
    play(tab, cages[i], opening, berry)
    expect tab.count(css(".lesson")) == lessons
    tab.click(if i < 4 { "Next cage" } else { "See your results" })
  }

  tab.click("Notebook")
  expect tab.texts(css(".batches strong")) == ["278 points"] and tab.count(css(".unfinished")) == 0
  expect tab.texts(css(".batches .domes li")) == ["0", "39", "47", "100", "92"]
  expect habits(tab)[0] == "The Trellis | 1 | 0 | 1 | 0 | –"
  expect habits(tab)[5..]
    == ["All together | 5 | 2 | 1 | 56 | 0.7 mm", "1 rim lesson", "1 sprawl lesson"]

  tab.reload()
  saved = tab.stored(:local, "notebook")
  look_at(tab, css(".results li:nth-child(2) button"))
  expect tab.is_visible("Batch 1 · Cage 2 of 5") and tab.is_visible("The Fan")
  expect measured(tab) == ["1st 21.7 mm"]

  // It tilts, so the third gap is found where a tilted camera would see it.
  facing = Camera.facing(cages[1].openings[0].spot())
  drag_by(tab, 0.0, -345.0)
  click_at(tab, spot_of(cages[1], 2, Camera { ..facing, up: facing.up - 1.0 }.lens()))
  for key in ["b", "g", "b", "s"] { tab.press(key) }
  wait(5s)
  expect measured(tab) == ["3rd yours 18.9 mm"]
  expect tab.texts(css(".verdict p")) == [
    "Through, with 0.9 mm to spare.",
    "Your blueberry was 18.0 mm, and your gap admits 18.9 mm. It's the 3rd widest.",
    "Yours has more area, but less room for a round berry.",
  ]
  expect tab.texts(css(".points dd")) == ["0 of 30", "39 of 70"]
  expect tab.texts(css(".panel :is(input, button:not(.ranking *))")) == ["Back to the game"]

  tab.click("Back to the game")
  expect tab.is_visible("Batch 1 · 278 of 500") and tab.is_visible("Your best batch scored 278.")
  expect tab.stored(:local, "notebook") == saved
}

test "the cage in play keeps its angle, gap and berry, whatever is done while looking back" {
  set_time_limit(5m)
  (trellis, fan) = (first_cage(), cook.make_cage(:fan, 1))
  tab = open_game()
  play(tab, trellis, 1, 240)
  tab.click("Next cage")
  skip_turn(tab)
  choose(tab, fan, 2)
  tab.type("Berry size", "190")

  // The mouse is taken off the cage, since it lights the gap that it's over.
  tab.hover("Try the berry")
  lens = Camera { round: -1.0, up: 1.0 }.lens()
  spots = in_view(fan, lens).map(opening => spot_of(fan, opening, lens))
  colors = spots.map(spot => color(tab, spot))
  expect colors.count(pixel => pixel.b > 100) == 1
  expect tab.texts(css(".progress button")) == ["0"]

  look_at(tab, "The Trellis, Batch 1, 0 points")
  facing = Camera.facing(trellis.openings[0].spot())
  drag_by(tab, 0.0, 172.5)
  click_at(tab, spot_of(trellis, 3, Camera { ..facing, up: facing.up + 0.5 }.lens()))
  expect measured(tab) == ["3rd 22.0 mm"] and tab.has_text(css(".ranking"), "2nd yours")
  for key in ["left", "up", "b", "g"] { tab.press(key) }
  wait(2s)

  tab.click("Back to the game")
  wait(1s)
  expect tab.is_visible("The Fan") and tab.texts(css(".berry-size")) == ["19.0 mm"]
  expect spots.map(spot => color(tab, spot)) == colors
  drag_by(tab, 0.0, -200.0)
  tab.hover("Try the berry")
  wait(1s)
  expect spots.map(spot => color(tab, spot)) == colors
  tab.click("Try the berry")
  wait(7s)
  expect tab.texts(css(".verdict .lead")) == ["Too big by 0.1 mm."]
}

test "a turn or a flight goes on from where it stopped" {
  set_time_limit(5m)
  tab = open_game()
  play(tab, first_cage(), 1, 240)
  tab.click("Next cage")
  tab.click("Turn the cage")
  wait(3s)
  for (caption, nearly_the_rest) in [("Watch closely.", 5500ms), ("Gently does it…", 3s)] {
    tab.click("Notebook")
    expect tab.texts(css(".batches .domes li")) == ["0"]
    look_at(tab, css(".batches .domes button"))
    wait(1m)
    tab.click("Back to the game")
    wait(nearly_the_rest)
    expect tab.is_visible(caption)
    wait(1500ms)
    expect not tab.is_visible(caption)
    if caption == "Watch closely." {
      for key in ["up", "g"] { tab.press(key) }
    }
  }
}
