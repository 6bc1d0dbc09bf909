import ./sugar { Bead }

fn distance_mm(a: Bead, b: Bead) -> F64 {
  (a.center.direction() - b.center.direction()).length() * 60.0
}

test "every strand lies on the dome, unbroken, with both ends in the rim" {
  recipe = each(Recipe.all)
  var rng = random.new(each(0..8))
  for strand in recipe.spin(edit rng) {
    beads = strand.beads
    expect beads[0].center.z == 0 and beads[beads.size - 1].center.z == 0
    expect beads.all(
      bead => bead.center.z >= 0 and bead.center.direction().length().is_near(1.0, 0.0002)
    )
    for i in 1..beads.size { expect distance_mm(beads[i - 1], beads[i]) < 0.75 }
  }
}

test "a plain flick goes straight over the top" {
  beads = Flick { heading: 0.0 }.strand().beads
  expect beads.all(bead => bead.center.y == 0 and bead.radius == 45)
  expect beads[0].center.x == 6000 and beads[beads.size - 1].center.x == -6000
  expect beads.any(bead => bead.center.z == 6000)
}
