import math { pi }
import ./flick { Flick }
import ./samples { arch, hoop, place }
import ./sugar { all_beads }

fn Patches.area_at(self, round: F64, up: F64) -> F64 {
  @all[@at(chart.flatten(place(round, up))) else panic("there's no patch there")].area_mm2
}

test "the chart gives back the direction that it was given" {
  direction = place(each(0.0, 100.0, 250.0), each(0.0, 35.0, 90.0))
  expect (chart.lift(chart.flatten(direction)) - direction).length() < 1e-9
}

test "two arches make four patches, and neither the sugar nor the table is in one" {
  patches = Patches(all_beads([flick.rim(), arch(0.0), arch(each(45.0, 90.0))]))
  found =
    [20.0, 120.0, 200.0, 300.0].filter_map(round => patches.at(chart.flatten(place(round, 30.0))))
  expect patches.all.size == 4 and found.sorted() == [0, 1, 2, 3]
  expect patches.at(chart.flatten(place(0.0, 30.0))) is none
  expect patches.at(vec2(500.0, -20.0)) is none
}

test "areas are those on the dome, however the chart stretches them" {
  // A band of a sphere has an area of 2πR times its height. The hoop is 30 mm up.
  patches = Patches(all_beads([flick.rim(), hoop(30.0)]))
  expect patches.area_at(0.0, 90.0).is_near(2.0 * pi * 60.0 * 29.6, 30.0)
  expect patches.area_at(0.0, 10.0).is_near(2.0 * pi * 60.0 * 28.2, 30.0)
}

test "strands that touch without crossing still divide a patch" {
  // This arch rises to 29.5 degrees, where it sticks to the underside of the hoop.
  leaning = Flick { heading: 0.0, lean: (60.5).to_radians() }.strand()
  patches = Patches(all_beads([flick.rim(), hoop(30.0), arch(0.0), leaning]))
  expect patches.all.count(patch => patch.area_mm2 > 5.0) == 6
}

test "an outline goes all the way round its patch, inside the sugar" {
  patches = Patches(all_beads([flick.rim(), hoop(60.0)]))
  cap = patches.all[patches.at(vec2(0.0, 0.0)) else panic("the top is open")]
  expect cap.outline.all(point => (point.z.asin() - pi / 3.0).abs() * 60.0 <= 0.51)
  for degrees in 0..360 by 10 {
    expect cap.outline.any(point => (point - place(F64(degrees), 60.0)).length() * 60.0 < 1.0)
  }
}
