import math { tau }
import test_tabs { css, wait }
import vectors { Vec2, vec2 }
import ./picture/camera { Camera, Lens, per_mm }
import ./picture/rest { resting_place }
import ./picture/shades { shade }
import ./player {
  click_at, color, drag_by, far_ends, first_cage, in_view, look_at, open_cage, open_game, play,
  spot_of,
}
import ./rules/cage { Berry, Cage }
import ./rules/cook
import ./rules/recipe { Recipe }
import ./rules/sample_tries { tried_cage }

with test_tabs

test "the list has the three widest gaps and the player's own, and a tie shares its rank" {
  set_time_limit(120s)
  cage = first_cage()
  tab = open_game()
  play(tab, cage, 3, 300)
  expect tab.texts(css(".ranking button"))
    == ["1st 26.6 mm", "2nd 22.9 mm", "3rd 22.0 mm", "3rd yours 22.0 mm"]
  expect tab.texts(css(".key figcaption span"))
    == ["0", "What each of the {cage.openings.size} gaps admits", "26.6 mm"]
}

test "the cage turns to its widest gap, and the more a gap admits the lighter it's shaded" {
  set_time_limit(120s)
  cage = first_cage()
  tab = open_game()
  play(tab, cage, 1, 300)
  lens = Camera.facing(cage.openings[0].spot()).lens()

  // The four widest have labels over their middles.
  expect color(tab, lens.center + vec2(0.0, 55.0)).g > 200
  panes = in_view(cage, lens)
    .filter(i => i > 3)
    .map(i => (cage.openings[i].width, color(tab, spot_of(cage, i, lens)).g))
  expect panes.size > 20
  for (width, green) in panes {
    for (other_width, other_green) in panes {
      if width >= other_width + 25 { expect green > other_green }
    }
  }
}

test "each gap of the Curls has its own shade out to its far ends" {
  set_time_limit(120s)
  cage = cook.make_cage(:curls, 123)
  lens = Camera.facing(cage.openings[0].spot()).lens()
  tab = open_cage(:curls, 123)
  play(tab, cage, 0, 400)
  var ends_read = 0
  for opening, ends in far_ends(cage, lens) {
    // The first three are under their rings.
    if cage.rank(opening) <= 3 { continue }

    // A shade is 84% opaque, and the brightest thing behind it is the plate's gilding.
    expected = shade(cage.openings[opening].width, cage.widest())
    for end in ends {
      pixel = color(tab, end)
      expect -2.0 <= F64(pixel.g) - 0.84 * expected.y <= 20.0
      expect -2.0 <= F64(pixel.b) - 0.84 * expected.z <= 10.0
      ends_read += 1
    }
  }

  expect ends_read > 80
}

test "a gap keeps its rank when the cage is turned and tilted" {
  set_time_limit(120s)
  cage = first_cage()
  tab = open_game()
  play(tab, cage, 0, 200)
  facing = Camera.facing(cage.openings[1].spot())
  for (round, up) in [(0.7, 0.3), (-0.9, -0.4)] {
    tab.click(css(".ranking li:nth-child(2) button"))
    wait(3s)
    drag_by(tab, -round * 345.0, up * 345.0)
    lens = Camera { round: facing.round + round, up: facing.up + up }.lens()
    click_at(tab, spot_of(cage, in_view(cage, lens)[8], lens))
    expect tab.count(css(".ranking button")) == 5
    click_at(tab, spot_of(cage, 1, lens))
    expect tab.texts(css(".ranking [aria-pressed=true]")) == ["2nd 22.9 mm"]
  }
}

test "a gap's ring is as wide as its berry, and only the sugar that was in the way turns red" {
  set_time_limit(120s)
  cage = first_cage()
  aim = cage.openings[1].spot()
  lens = Camera.facing(aim).lens()
  tab = open_game()
  play(tab, cage, 1, 300)
  tab.click(css(".ranking li:nth-child(2) button"))
  wait(3s)

  // At 5.75 units to the millimeter, a ring of 22.9 mm has a radius of 65.8. It's white, on green.
  for outward in [vec2(1.0, 0.0), vec2(0.0, 1.0), vec2(-1.0, 0.0), vec2(0.0, -1.0)] {
    expect [65.0, 65.8, 66.6].any(radius => {
      pixel = color(tab, lens.center + outward * radius)
      pixel.r > 190 and pixel.b > 190
    })
  }

  for i in 0..cage.beads.size by 11 {
    bead = cage.beads[i].center.direction()
    apart_mm = bead.cross(aim).length() * 60.0
    if lens.nearness(bead) < 0.85 or 15.0 < apart_mm < 18.0 { continue }
    pixel = color(tab, lens.project(bead))
    if apart_mm > 13.0 { expect (pixel.r > 240 and pixel.g < 70) == (apart_mm < 15.0) }
  }
}

fn berry_center(cage: Cage, opening: Int, berry: Berry, lens: Lens) -> Vec2<F64> {
  lens.project(resting_place(tried_cage(cage, opening, berry)))
}

// Places on a berry that have no sugar in front of them, and are away from its gleam and its star.
fn bare_places(cage: Cage, lens: Lens, center: Vec2<F64>, berry: Berry) -> List<Vec2<F64>> {
  var places = List<Vec2<F64>>()
  for across in -2..=2 {
    for down in 0..=3 {
      places.push(center + vec2(F64(across) * 0.2, F64(down) * 0.13) * (F64(berry) / 20.0 * per_mm))
    }
  }

  places.filter(place => cage.beads.all(bead => {
    sugar = bead.center.direction()
    lens.nearness(sugar) < 0.0
      or (lens.project(sugar) - place).length() / per_mm > bead.radius_mm() + 0.6
  }))
}

test "a berry that passed keeps its own red under the shading, and no label covers it" {
  set_time_limit(120s)
  (recipe, berry) = each((Recipe.trellis, 210), (Recipe.fan, 200), (Recipe.fan, 60))
  cage = cook.make_cage(recipe, 1)
  tab = open_cage(recipe, 1)
  play(tab, cage, 0, berry)
  lens = Camera.facing(cage.openings[0].spot()).lens()
  places = bare_places(cage, lens, berry_center(cage, 0, berry, lens), berry)
  expect places.size >= 4
  for place in places {
    pixel = color(tab, place)
    expect pixel.r > 130 and pixel.r > pixel.g + 60
  }
}

test "a berry that passed is plain to see and clear of the widest ring, at its verdict and later" {
  set_time_limit(5m)
  (recipe, opening, berry, dome) = each(
    (Recipe.curls, 2, 231, "The Curls, Batch 4711, 37 points"),
    (Recipe.nest, 0, 270, "The Nest, Batch 4711, 94 points"),
  )
  cage = cook.make_cage(recipe, 4711)
  lens = Camera.facing(cage.openings[0].spot()).lens()
  center = berry_center(cage, opening, berry, lens)
  ring_radius = F64(cage.widest()) / 20.0 * per_mm
  expect (center - lens.center).length() > ring_radius + F64(berry) / 20.0 * per_mm + 10.0
  places = bare_places(cage, lens, center, berry)
  expect places.size >= 8

  tab = open_cage(recipe, 4711)
  play(tab, cage, opening, berry)
  for is_looking_back in [false, true] {
    if is_looking_back { look_at(tab, dome) }
    wait(1s)

    // The cranberry is red and the gooseberry a yellowish green, and every shade has more blue.
    for place in places {
      pixel = color(tab, place)
      expect pixel.r > 100 and pixel.r > pixel.b + 40 and (pixel.g > pixel.r) == (recipe == :nest)
    }

    // The widest gap's own pale shade fills its ring, above and below its label.
    for step in 0..12 {
      angle = (F64(step) + 0.5) / 12.0 * tau
      if angle.sin().abs() < 0.5 { continue }
      pixel = color(tab, lens.center + vec2(angle.cos(), angle.sin()) * (ring_radius - 8.0))
      expect pixel.g > 200 and pixel.b > 170
    }
  }
}
