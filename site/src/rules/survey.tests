import random
import vectors { vec2 }
import ./cage { Cage }
import ./chart
import ./cook
import ./flick
import ./recipe { Recipe }
import ./samples { arch, hoop, place }
import ./sugar { Point, Strand, all_beads }
import ./tracing { open_places }

fn openings_among(strands: [Strand]) -> List<Opening> {
  beads = all_beads(strands)
  openings(beads, Patches(beads))
}

fn spun_beads(recipe: Recipe, seed: Int) -> List<Bead> {
  var rng = random.new(seed)
  all_beads(recipe.spin(edit rng))
}

test "a round hole admits a berry as wide as its chord, and not as its arc" {
  // The hoop is 120 × cos 70° = 41.04 mm across, less 1 mm of sugar. Over the top it's 41.9 mm.
  found = openings_among([flick.rim(), hoop(70.0)])
  hole = found.first_where(opening => Point.toward(opening.spot()).z == 6000)
    else panic("the top is open")
  expect hole.width == 400
}

test "a long sliver with more area admits less than a small round hole" {
  // The slivers are 2 × 60 × sin 5° = 10.46 mm across at the most, less 0.9 mm of sugar.
  lean = (10.0).to_radians()
  sliver = openings_among([flick.rim(), arch(0.0), flick.Flick { heading: 0.0, lean }.strand()])[2]
  hole = openings_among([flick.rim(), hoop(80.0)])[1]
  expect sliver.width == 95 and hole.width == 198
  expect sliver.area_mm2 > 3.0 * hole.area_mm2
}

test "a sliver is found and measured, however thin it is and whichever way it runs" {
  set_time_limit(120s)
  heading = F64(each(0, 17, 45, 100)).to_radians()
  width = each(10, 12, 15, 19, 25)

  // These two arches are that far apart at the top. A berry gains under 0.2 mm between their beads.
  lean = 2.0 * ((F64(width) / 10.0 + 0.92) / 120.0).asin()
  arches = [0.0, lean].map(angle => flick.Flick { heading, lean: angle }.strand())
  found = openings_among(arches + [flick.rim()])
  expect found is [_, _, sliver] and width <= sliver.width <= width + 1
}

test "no spot on the dome admits more than its opening is said to" {
  set_time_limit(120s)
  beads = spun_beads(each(Recipe.all), each(1, 2))
  patches = Patches(beads)
  widths = Map.of(openings(beads, patches), opening => (opening.patch, opening.width))
  var rng = random.new(3)
  for _ in 0..3000 {
    spot = place(rng.float() * 360.0, rng.float().asin().to_degrees())
    patch = patches.at(chart.flatten(spot)) else -1
    expect fit.widest_berry(beads, Aim.toward(spot)) <= (widths.get(patch) else narrowest - 1)
  }
}

test "the Trellis of batch 20270108 is said to admit the 26.2 mm that it does" {
  set_time_limit(120s)
  trellis = cook.make_cage(:trellis, 20270108)
  expect fit.passes(trellis.beads, Aim.at(Point { x: -1725, y: -2471, z: 5188 }), 262)
  expect trellis.widest() == 262
}

test "the runner-up in the Crown of batch 20270123 is said to admit the 20.8 mm that it does" {
  set_time_limit(120s)
  expect cook.make_cage(:crown, 20270123).openings[1].width == 208
}

test "a runner-up's last tenth can spoil the lead" {
  // This cage was once offered in batch 20270103, because its runner-up was put at 22.0 mm.
  var rng = random.stream(20270103, 0)
  for _ in 0..3 { _ = Recipe.trellis.spin(edit rng) }
  strands = Recipe.trellis.spin(edit rng)
  expect openings_among(strands)[..2].map(opening => opening.width) == [242, 221]
  expect Cage.offer(strands) is none
}

fn room_mm(bead: Bead, spot: Vec3<F64>) -> F64 {
  center = bead.center.direction()
  (center - spot * max(0.0, center.dot(spot))).length() * 60.0 - bead.radius_mm()
}

// Looks all over a small square for a spot that would admit the next tenth with 0.001 mm to spare.
// `stopper` is the bead that ruled out the last square, which will usually do for this one too.
fn roomier_spot(
  cage: Cage,
  beads: [Bead],
  spot: Vec3<F64>,
  half_mm: F64,
  edit stopper: Bead,
) -> Vec3<F64>? {
  stated = cage.opening_at(spot).map(i => cage.openings[i].width) else narrowest - 1
  needed = F64(stated + 1) / 20.0 + 0.0005
  if room_mm(stopper, spot) + 1.5 * half_mm < needed { return none }
  stopper = beads.min_by(bead => room_mm(bead, spot)) else panic("a cage has beads")
  room = room_mm(stopper, spot)
  if room >= needed { return spot }
  if room + 1.5 * half_mm < needed { return none }

  near = beads.filter(bead => room_mm(bead, spot) <= room + 3.0 * half_mm)
  across = spot.unit_perpendicular() else panic("a spot is a direction")
  for (x, y) in [(-1.0, -1.0), (-1.0, 1.0), (1.0, -1.0), (1.0, 1.0)] {
    quarter = (spot + (across * x + spot.cross(across) * y) * (half_mm / 120.0)).normalize_or_zero()
    if roomier_spot(cage, near, quarter, half_mm / 2.0, edit stopper) is some(found) {
      return found
    }
  }

  none
}

fn understated_spots(cage: Cage) -> List<Vec3<F64>> {
  var stopper = cage.beads[0]
  open_places(cage.beads, 0.2)
    .filter_map(spot => roomier_spot(cage, cage.beads, spot, 0.3, edit stopper))
}

test "a search of the whole dome finds no width that's rounded down too far" {
  set_time_limit(120s)
  expect understated_spots(cook.make_cage(each(Recipe.all), each(1, 20270108))).is_empty()
}

test "a sliver in the Nest of batch 402087 is said to admit the 1.1 mm that it does" {
  set_time_limit(120s)
  nest = cook.make_cage(:nest, 402087)
  spot = chart.lift(vec2(65.9986, 12.456))
  expect nest.beads.all(bead => room_mm(bead, spot) > 0.552)
  expect nest.opening_at(spot).map(i => nest.openings[i].width) == 11
}

test "the same sugar, turned on its plate, has the same openings to a tenth of a millimeter" {
  set_time_limit(120s)
  beads = spun_beads(each(Recipe.all), 7)
  angle = each(0.4, 2.0)
  turned = beads.map(bead => {
    direction = bead.center.direction()
    Bead(
      Vec3.of(direction.xy().rotate(vec2(angle.cos(), angle.sin())), direction.z),
      bead.radius_mm(),
    )
  })

  after = openings(turned, Patches(turned))
  for i, opening in openings(beads, Patches(beads))[..30] {
    expect (opening.width - after[i].width).abs() <= 1
  }
}
