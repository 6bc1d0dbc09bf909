import test_tabs { BrowserTab, css, wait }
import vectors { Vec2, vec2 }
import ./picture/camera { Camera, per_mm }
import ./picture/fruit
import ./player {
  after_turn, click_at, color, drag_by, far_ends, first_cage, in_view, open_cage, open_game,
  point_to, skip_turn, spot_of,
}
import ./rules/cook
import ./rules/sugar { Bead }

with test_tabs

fn looks_chosen(tab: BrowserTab, place: Vec2<F64>) -> Bool { color(tab, place).b > 100 }

test "the strands are drawn where their beads are, and the gaps are clear" {
  set_time_limit(120s)
  cage = first_cage()
  lens = after_turn()
  tab = open_game()
  skip_turn(tab)
  for i in 0..cage.beads.size by 67 {
    bead = cage.beads[i].center.direction()
    if lens.nearness(bead) > 0.2 { expect color(tab, lens.project(bead)).r > 130 }
  }

  for opening in in_view(cage, lens) { expect color(tab, spot_of(cage, opening, lens)).r < 100 }
}

fn mm_from_sugar(beads: [Bead], place: Vec2<F64>) -> F64 {
  lens = after_turn()
  distances = beads.map(
    bead => (lens.project(bead.center.direction()) - place).length() / per_mm - bead.radius_mm()
  )
  distances.min() else panic("a cage has beads")
}

test "the paint ends at the edge of the sugar, on the rim, the strands and the tips of the curls" {
  set_time_limit(5m)
  cage = cook.make_cage(:curls, 2)
  lens = after_turn()
  tab = open_cage(:curls, 2)
  tab.resize(1280, 800, pixel_ratio: 2.0)
  skip_turn(tab)
  var tips = 0, others = 0
  for strand in cage.strands {
    for i in 1..strand.beads.size - 1 {
      [before, here, after] =
        strand.beads[i - 1..=i + 1].map(bead => bead.center.direction()) else continue
      is_tip = (here - before).normalize_or_zero().dot((after - here).normalize_or_zero()) < 0.8
      if lens.nearness(here) < 0.5 or not (is_tip or i % 150 == 30) { continue }
      outward = if is_tip { here * 2.0 - before - after } else { (after - before).cross(lens.eye) }
      per_mm_out = (lens.project(outward) - lens.center).normalize_or_zero() * per_mm
      edge = lens.project(here) + per_mm_out * strand.beads[i].radius_mm()
      if mm_from_sugar(cage.beads, edge + per_mm_out * 0.6) < 0.55 { continue }
      expect color(tab, edge - per_mm_out * 0.15).r > 85
      expect color(tab, edge + per_mm_out * 0.15).r < 60
      if is_tip { tips += 1 } else { others += 1 }
    }
  }

  expect tips >= 3 and others >= 10
}

test "a click chooses one gap at a time, and a click off the cage keeps the choice" {
  set_time_limit(120s)
  cage = first_cage()
  spots = in_view(cage, after_turn()).map(opening => spot_of(cage, opening, after_turn()))
  tab = open_game()
  skip_turn(tab)
  click_at(tab, spots[0])
  expect looks_chosen(tab, spots[0]) and not looks_chosen(tab, spots[1])
  click_at(tab, spots[1])
  click_at(tab, vec2(20.0, 20.0))
  expect looks_chosen(tab, spots[1]) and not looks_chosen(tab, spots[0])
}

test "a right click leaves the choice alone" {
  set_time_limit(120s)
  cage = first_cage()
  spots = in_view(cage, after_turn()).map(opening => spot_of(cage, opening, after_turn()))
  tab = open_game()
  skip_turn(tab)
  click_at(tab, spots[0])
  point_to(tab, spots[1])
  tab.right_click(css("#dome"))
  point_to(tab, vec2(20.0, 20.0))
  expect looks_chosen(tab, spots[0]) and not looks_chosen(tab, spots[1])
}

test "a click at any end of a sprawling gap lights all of that gap, and not its neighbors" {
  set_time_limit(5m)
  cage = cook.make_cage(:curls, 123)
  ends = far_ends(cage, after_turn())
  sprawling = in_view(cage, after_turn())
    .filter(i => not ends[i].is_empty())
    .sorted_by(i => -cage.openings[i].outline.size)
  tab = open_cage(:curls, 123)
  skip_turn(tab)
  for way in 0..4 {
    for opening in sprawling[..6] {
      clicked = ends[opening][way]
      click_at(tab, clicked)
      expect ends[opening].all(end => looks_chosen(tab, end))
      others = (ends[..opening] + ends[opening + 1..]).flat_map(four => four)
      expect others.min_by(end => (end - clicked).length()) is some(nearest)
        and not looks_chosen(tab, nearest)
    }
  }
}

test "a drag spins the cage without tilting it, and the choice goes round with its gap" {
  set_time_limit(120s)
  cage = first_cage()
  turned = Camera { round: -0.8, up: 1.0 }.lens()
  opening = in_view(cage, after_turn()).first_where(i => in_view(cage, turned).has(i))
    else panic("some gap stays in view")
  tab = open_game()
  skip_turn(tab)
  click_at(tab, spot_of(cage, opening, after_turn()))
  drag_by(tab, 0.8 * 345.0, -250.0)
  for other in in_view(cage, turned) {
    expect looks_chosen(tab, spot_of(cage, other, turned)) == (other == opening)
  }
}

test "a tap chooses, but not before the turn has ended, or if the touch is canceled" {
  set_time_limit(120s)
  cage = first_cage()
  tab = open_game(screen: (390, 800), has_touch: true)
  wait(5s)
  spot = spot_of(cage, in_view(cage, after_turn())[0], after_turn()) * 0.39
  tab.finger_down(css("#dome"), spot.x, spot.y)
  tab.finger_up()
  skip_turn(tab)
  tab.finger_down(css("#dome"), spot.x, spot.y)
  tab.cancel_touch()
  expect tab.is_visible("Pick the widest gap.")
  tab.finger_down(css("#dome"), spot.x, spot.y)
  tab.finger_up()
  expect tab.is_visible("Now size a berry for it.")
}

test "the berry is drawn to the cage's scale" {
  set_time_limit(120s)
  tab = open_game()
  skip_turn(tab)
  tab.type("Berry size", "240")
  expect tab.texts(css(".berry-size")) == ["24.0 mm"] and tab.is_visible("gooseberry")

  // The dome is 120 mm and 690 units across, so this berry's radius is 69 units.
  expect color(tab, vec2(868.0 - 66.0, 748.0)).g > 120
  expect color(tab, vec2(868.0 - 72.0, 748.0)).g < 60
}

test "the saucer isn't cut off on a screen that's 300 pixels wide" {
  set_time_limit(120s)
  tab = open_game(screen: (300, 700))
  skip_turn(tab)
  expect color(tab, fruit.saucer).b > 120
}

fn expect_a_round_berry(tab: BrowserTab) {
  for outward in [vec2(1.0, 0.0), vec2(0.0, 1.0), vec2(-1.0, 0.0), vec2(0.0, -1.0)] {
    expect color(tab, fruit.saucer + outward * 62.0).g > 100
    expect color(tab, fruit.saucer + outward * 76.0).g < 60
  }
}

test "the berry is round and to scale on any screen, and after the window is resized" {
  set_time_limit(120s)
  (width, height, ratio) =
    each((390, 800, 3.0), (1920, 1080, 1.0), (240, 700, 1.25), (400, 800, 0.75), (844, 390, 2.0))
  tab = open_game(screen: (width, height), pixel_ratio: ratio)
  skip_turn(tab)
  tab.type("Berry size", "240")
  expect_a_round_berry(tab)
  tab.resize(height, width, pixel_ratio: ratio)
  wait(1s)
  expect_a_round_berry(tab)
}
