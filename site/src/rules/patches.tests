import math { pi }
import ./cook
import ./flick { Flick }
import ./recipe { Recipe }
import ./samples { arch, hoop, place, post }
import ./sugar { all_beads }
import ./tracing { Tracing, open_places }

fn Patches.area_at(self, round: F64, up: F64) -> F64 {
  @all[@at(chart.flatten(place(round, up))) else panic("there's no patch there")].area_mm2
}

test "the chart gives back the direction that it was given" {
  direction = place(each(0.0, 100.0, 250.0), each(0.0, 35.0, 90.0))
  expect (chart.lift(chart.flatten(direction)) - direction).length() < 1e-9
}

test "two arches make four patches, and neither the sugar nor the table is in one" {
  patches = Patches(all_beads([flick.rim(), arch(0.0), arch(each(45.0, 90.0))]))
  found =
    [20.0, 120.0, 200.0, 300.0].filter_map(round => patches.at(chart.flatten(place(round, 30.0))))
  expect patches.all.size == 4 and found.sorted() == [0, 1, 2, 3]
  expect patches.at(chart.flatten(place(0.0, 30.0))) is none
  expect patches.at(vec2(500.0, -20.0)) is none
}

test "areas are those on the dome, however the chart stretches them" {
  // A band of a sphere has an area of 2πR times its height. The hoop is 30 mm up.
  patches = Patches(all_beads([flick.rim(), hoop(30.0)]))
  expect patches.area_at(0.0, 90.0).is_near(2.0 * pi * 60.0 * 29.6, 30.0)
  expect patches.area_at(0.0, 10.0).is_near(2.0 * pi * 60.0 * 28.2, 30.0)
}

test "strands that touch without crossing still divide a patch" {
  // This arch rises to 29.5 degrees, where it sticks to the underside of the hoop.
  leaning = Flick { heading: 0.0, lean: (60.5).to_radians() }.strand()
  patches = Patches(all_beads([flick.rim(), hoop(30.0), arch(0.0), leaning]))
  expect patches.all.count(patch => patch.area_mm2 > 5.0) == 6
}

test "an outline goes all the way round its patch, inside the sugar" {
  patches = Patches(all_beads([flick.rim(), hoop(60.0)]))
  cap = patches.all[patches.at(vec2(0.0, 0.0)) else panic("the top is open")]
  expect cap.outline.all(point => (point.z.asin() - pi / 3.0).abs() * 60.0 <= 0.51)
  for degrees in 0..360 by 10 {
    expect cap.outline.any(point => (point - place(F64(degrees), 60.0)).length() * 60.0 < 1.0)
  }
}

// Sugar that touches has to divide two patches, and sugar that's over 0.55 mm apart must not.
fn expect_the_traced_gaps(beads: [Bead]) {
  patches = Patches(beads)
  (touching, near) = (Tracing(beads, 0.0), Tracing(beads, 0.55))
  var gap_of_patch = Map<Int, Int>(), patch_of_gap = Map<Int, Int>()
  for spot in open_places(beads, 0.5) {
    patch = patches.at(chart.flatten(spot)) else panic("an open place is in no patch")
    gap = touching.region_at(spot)
    expect gap_of_patch.get_or_insert(patch, gap) == gap
    expect patch_of_gap.get_or_insert(near.region_at(spot), patch) == patch
  }

  expect gap_of_patch.size >= 2
}

test "no two gaps of a cage are joined, and none is split" {
  set_time_limit(120s)
  expect_the_traced_gaps(cook.make_cage(each(Recipe.all), each(1, 123, 20270108)).beads)
}

test "a flood can't step over the neck where two strands barely touch" {
  set_time_limit(120s)

  // The hoop stands on twelve posts, whose tips sink into it by 0.02 mm at the most.
  up = each(20.0, 28.0, 33.0, 41.0, 54.0, 67.0)
  tip = up - (0.98 / 60.0).to_degrees()
  posts = List.filled_by(12, i => post(F64(i) * 30.0, tip))
  expect_the_traced_gaps(all_beads(posts + [flick.rim(), hoop(up)]))
}
