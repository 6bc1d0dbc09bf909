import random
import vectors { vec2 }
import ./chart
import ./flick
import ./recipe { Recipe }
import ./samples { arch, hoop, place }
import ./sugar { Strand, all_beads }

fn openings_among(strands: [Strand]) -> List<Opening> {
  beads = all_beads(strands)
  openings(beads, Patches(beads))
}

fn spun_beads(recipe: Recipe, seed: Int) -> List<Bead> {
  var rng = random.new(seed)
  all_beads(recipe.spin(edit rng))
}

test "a round hole admits a berry as wide as its chord, and not as its arc" {
  // The hoop is 120 × cos 70° = 41.04 mm across, less 1 mm of sugar. Over the top it's 41.9 mm.
  found = openings_among([flick.rim(), hoop(70.0)])
  hole = found.first_where(opening => opening.aim.z == 6000) else panic("the top is open")
  expect hole.width == 400
}

test "a long sliver with more area admits less than a small round hole" {
  // The slivers are 2 × 60 × sin 5° = 10.46 mm across at the most, less 0.9 mm of sugar.
  lean = (10.0).to_radians()
  sliver = openings_among([flick.rim(), arch(0.0), flick.Flick { heading: 0.0, lean }.strand()])[2]
  hole = openings_among([flick.rim(), hoop(80.0)])[1]
  expect sliver.width == 95 and hole.width == 198
  expect sliver.area_mm2 > 3.0 * hole.area_mm2
}

test "no spot on the dome admits more than its opening is said to" {
  set_time_limit(120s)
  beads = spun_beads(each(Recipe.all), each(1, 2))
  dome = Patches(beads)
  widths = Map.of(openings(beads, dome), opening => (opening.patch, opening.width))
  var rng = random.new(3)
  for _ in 0..3000 {
    spot = place(rng.float() * 360.0, rng.float().asin().to_degrees())
    patch = dome.at(chart.flatten(spot)) else -1

    // The search stops a little short of the very best spot, which can cost a tenth in rounding.
    expect fit.widest_berry(beads, Point.toward(spot)) <= (widths.get(patch) else narrowest - 1) + 1
  }
}

test "the same sugar, turned on its plate, has the same openings to a tenth of a millimeter" {
  set_time_limit(120s)
  beads = spun_beads(each(Recipe.all), 7)
  angle = each(0.4, 2.0)
  turned = beads.map(bead => {
    direction = bead.center.direction()
    Bead(
      Vec3.of(direction.xy().rotate(vec2(angle.cos(), angle.sin())), direction.z),
      bead.radius_mm(),
    )
  })

  after = openings(turned, Patches(turned))
  for i, opening in openings(beads, Patches(beads))[..30] {
    expect (opening.width - after[i].width).abs() <= 1
  }
}
