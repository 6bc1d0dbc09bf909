import test_tabs { BrowserTab, becomes_true, css, wait }
import vectors { vec2 }
import ./picture/camera { Camera }
import ./player {
  choose, click_and_outwait_shield, click_at, color, drag_by, first_cage, in_view, let_it_land,
  look_at, open_game, play, play_batch, skip_turn, spot_of, tab_to, tries_in_1,
}
import ./reader { habits }
import ./rules/cook
import ./rules/notebook { Batch, Notebook }
import ./rules/sample_tries { notebook_of, perfect_at }

with test_tabs

fn measured(tab: BrowserTab) -> List<Text> { tab.texts(css(".ranking [aria-pressed=true]")) }

test "a whole batch is listed and summed up, and one of its cages is studied after a reload" {
  set_time_limit(5m)
  fan = cook.make_cage(:fan, 1)
  tab = open_game()
  lesson_counts = play_batch(tab, 1, tries_in_1)
  expect lesson_counts == [1, 1, 0, 0, 0]

  tab.click("Notebook")
  expect tab.texts(css(".batches strong")) == ["278 points"] and tab.count(css(".unfinished")) == 0
  expect tab.texts(css(".batches .domes li")) == ["0", "39", "47", "100", "92"]
  expect habits(tab)[0] == "The Trellis | 1 | 0 | 1 | 0 | –"
  expect habits(tab)[5..]
    == ["All together | 5 | 2 | 1 | 56 | 0.7 mm", "1 rim lesson", "1 sprawl lesson"]

  tab.reload()
  saved = tab.stored(:local, "notebook")
  look_at(tab, css(".results li:nth-child(2) button"))
  expect tab.is_visible("Batch 1 · Cage 2 of 5") and tab.is_visible("The Fan")
  expect measured(tab) == ["1st 21.7 mm"]

  // It tilts, so the third gap is found where a tilted camera would see it.
  facing = Camera.facing(fan.openings[0].spot())
  drag_by(tab, 0.0, -345.0)
  click_at(tab, spot_of(fan, 2, Camera { ..facing, up: facing.up - 1.0 }.lens()))
  for key in ["b", "g", "b", "s"] { tab.press(key) }
  wait(5s)
  expect measured(tab) == ["3rd yours 18.9 mm"]
  expect tab.texts(css(".verdict p")) == [
    "Through, with 0.9 mm to spare.",
    "Your blueberry was 18.0 mm, and your gap admits 18.9 mm. It's the 3rd widest.",
    "Yours has more area, but less room for a round berry.",
  ]
  expect tab.texts(css(".points dd")) == ["0 of 30", "39 of 70"]
  expect tab.texts(css(".panel :is(input, button:not(.ranking *))")) == ["Back to the game"]

  tab.click("Back to the game")
  expect tab.is_visible("Batch 1 · 278 of 500") and tab.is_visible("Your best batch scored 278.")
  expect tab.stored(:local, "notebook") == saved
}

test "the cage in play keeps its angle, gap and berry, whatever is done while looking back" {
  set_time_limit(5m)
  (trellis, fan) = (first_cage(), cook.make_cage(:fan, 1))
  tab = open_game()
  play(tab, trellis, 1, 240)
  tab.click("Next cage")
  skip_turn(tab)
  choose(tab, fan, 2)
  tab.type("Berry size", "190")

  // The mouse is taken off the cage, since it lights the gap that it's over.
  tab.hover("Try the berry")
  lens = Camera { round: -1.0, up: 1.0 }.lens()
  spots = in_view(fan, lens).map(opening => spot_of(fan, opening, lens))
  colors = spots.map(spot => color(tab, spot))
  expect colors.count(pixel => pixel.b > 100) == 1
  expect tab.texts(css(".progress button")) == ["0"]

  look_at(tab, "The Trellis, Batch 1, 0 points")
  facing = Camera.facing(trellis.openings[0].spot())
  drag_by(tab, 0.0, 172.5)
  click_at(tab, spot_of(trellis, 3, Camera { ..facing, up: facing.up + 0.5 }.lens()))
  expect measured(tab) == ["3rd 22.0 mm"] and tab.has_text(css(".ranking"), "2nd yours")
  for key in ["left", "up", "b", "g"] { tab.press(key) }
  wait(2s)

  tab.click("Back to the game")
  wait(1s)
  expect tab.is_visible("The Fan") and tab.texts(css(".berry-size")) == ["19.0 mm"]
  expect spots.map(spot => color(tab, spot)) == colors
  drag_by(tab, 0.0, -200.0)
  tab.hover("Try the berry")
  wait(1s)
  expect spots.map(spot => color(tab, spot)) == colors
  tab.click("Try the berry")
  let_it_land()
  expect tab.texts(css(".verdict .lead")) == ["Too big by 0.1 mm."]
}

test "a turn or a flight goes on from where it stopped" {
  set_time_limit(5m)
  tab = open_game()
  play(tab, first_cage(), 1, 240)
  tab.click("Next cage")
  tab.click("Turn the cage")
  wait(3s)
  for (caption, nearly_the_rest) in [("Watch closely.", 5500ms), ("Gently does it…", 3s)] {
    tab.click("Notebook")
    expect tab.texts(css(".batches .domes li")) == ["0"]
    look_at(tab, css(".batches .domes button"))
    wait(1m)
    tab.click("Back to the game")
    wait(nearly_the_rest)
    expect tab.is_visible(caption)
    wait(1500ms)
    expect not tab.is_visible(caption)
    if caption == "Watch closely." {
      for key in ["up", "g"] { tab.press(key) }
    }
  }
}

// Batch 1's Trellis has two gaps of 22.0 mm. Opening 2 is 12 degrees up, and opening 3 is 33.
test "of two gaps with the same width, the first try's is marked, in either tab and after a reload" {
  set_time_limit(5m)
  (first_gap, second_gap, rows, rim_lessons) =
    each((3, 2, "3rd 22.0 mm, 3rd yours 22.0 mm", 1), (2, 3, "3rd yours 22.0 mm, 3rd 22.0 mm", 0))
  cage = first_cage()
  (first, second) = (open_game(), open_game())
  play(first, cage, first_gap, 200)
  expect first.count(css(".lesson")) == rim_lessons
  play(second, cage, second_gap, 200)
  expect second.has_text(css(".panel"), "You'd already tried this cage in another tab")
  for (tab, reloads) in [(first, false), (second, false), (second, true)] {
    if reloads { tab.reload() }
    look_at(tab, "The Trellis, Batch 1, 29 points")
    expect tab.texts(css(".ranking button"))[2..].join(", ") == rows
    expect tab.count(css(".lesson")) == rim_lessons
    tab.click("Notebook")
    expect habits(tab)[5] == "All together | 1 | 0 | 0 | 29 | 2.0 mm"
    expect habits(tab)[6] == rim_lessons.with_noun("rim lesson", "rim lessons")
  }
}

// The verdicts are written as the page saved them before it recorded gaps.
fn open_with_old(verdicts: [Str]) -> BrowserTab {
  text = `{"batches":[{"number":1,"verdicts":[` + verdicts.join(",") + `]}],"best":0}`
  tab = open_game(saved_text: text)
  tab.click("Notebook")
  tab
}

const not_recorded = "Which gap you chose wasn't recorded."

test "older tries count, but not their lessons, and a gap is marked only if it can be told" {
  set_time_limit(120s)
  tab = open_with_old([
    `{"rank":3,"gap":220,"widest":266,"berry":200,"passed":true}`,
    `{"rank":3,"gap":189,"widest":217,"berry":180,"passed":true}`,
  ])
  expect tab.texts(css(".batches strong")) == ["68 points"]
  expect habits(tab)[5..]
    == ["All together | 2 | 0 | 0 | 34 | 1.5 mm", "0 rim lessons", "0 sprawl lessons"]

  look_at(tab, css(".batches .domes li:first-child button"))
  expect tab.is_visible(not_recorded) and tab.count(css(".lesson")) == 0
  expect tab.texts(css(".ranking button"))
    == ["1st 26.6 mm", "2nd 22.9 mm", "3rd 22.0 mm", "3rd 22.0 mm"]
  expect tab.texts(css(".points dd")) == ["0 of 30", "29 of 70"]

  tab.click("Notebook")
  look_at(tab, css(".batches .domes li:last-child button"))
  expect not tab.is_visible(not_recorded) and tab.has_text(css(".ranking"), "3rd yours")
  expect tab.texts(css(".lesson")) == ["Yours has more area, but less room for a round berry."]
}

test "a try at a cage that has since changed shows its figures with no cage, and still counts" {
  set_time_limit(120s)
  tab = open_with_old([`{"rank":2,"gap":229,"widest":280,"berry":200,"passed":true}`])
  expect habits(tab)[0] == "The Trellis | 1 | 0 | 0 | 25 | 2.9 mm"
  look_at(tab, css(".batches .domes button"))
  expect tab.is_visible("This cage has changed since you tried it.")
  expect tab.texts(css(".verdict .lead")) == ["Through, with 2.9 mm to spare."]
  expect tab.texts(css(".points dd")) == ["0 of 30", "25 of 70"]
  expect tab.count(css(".ranking")) == 0 and color(tab, vec2(470.0, 290.0)).a == 0
}

test "a cage is shown under its own batch's name, until a batch is carried on or the address changes" {
  set_time_limit(120s)
  var saved = Notebook()
  saved.record(Batch(20270108, [perfect_at(262)]))
  saved.record(Batch(1, [perfect_at(266)]))
  tab = open_game(saved: saved)
  for (button, heading) in [
    ("Carry on with Batch 1", "Batch 1"),
    ("Carry on with Batch 20270108", "Batch 20270108"),
  ] {
    tab.click("Notebook")
    look_at(tab, "The Trellis, Batch 20270108, 100 points")
    expect tab.is_visible("Batch 20270108 · Cage 1 of 5") and measured(tab) == ["1st yours 26.2 mm"]
    tab.click("Notebook")
    click_and_outwait_shield(tab, button)
    expect tab.is_visible("{heading} · Cage 2 of 5")
  }

  look_at(tab, "The Trellis, Batch 20270108, 100 points")
  tab.back()
  expect tab.is_visible("Batch 1 · Cage 2 of 5")
}

test "on a small phone, the keyboard opens a cage, tilts it, measures it and goes back" {
  set_time_limit(120s)
  stuck = Verdict { rank: 2, gap: 229, widest: 266, berry: 240, passed: false }
  tab = open_game(saved: notebook_of(1, 1, List.filled(5, stuck)), screen: (320, 450))
  expect not tab.overflows_horizontally(css("html"))
  list = each(".batches .domes", ".results", ".progress")
  if list == ".batches .domes" {
    tab_to(tab, "Notebook")
    tab.press("enter")
  }

  tab_to(tab, css("{list} li:first-child button"))
  tab.press("enter")
  expect becomes_true(30s, () => measured(tab) == ["1st 26.6 mm"])
  expect tab.is_focused("Back to the game") and not tab.overflows_horizontally(css("html"))
  canvas = tab.bounding_box(css("#dome"))
  expect canvas.y > -1.0 and canvas.y + canvas.height < 451.0

  // From the side there's nothing this high in the picture, but from above there's the plate.
  expect color(tab, vec2(470.0, 50.0)).a == 0
  for _ in 0..12 { tab.press("shift+up") }
  wait(2s)
  expect color(tab, vec2(470.0, 50.0)).a == 255
  for _ in 0..12 { tab.press("shift+down") }
  for _ in 0..3 { tab.press("up") }
  wait(2s)
  expect color(tab, vec2(470.0, 50.0)).a == 0 and measured(tab) != ["1st 26.6 mm"]

  tab.press("enter")
  expect tab.is_visible("Spin another batch") and tab.is_focused(css(".panel"))
}
