import ./sugar { Point }

const top = Aim.at(Point { x: 0, y: 0, z: 6000 })

// This bead's center is 36 mm from the line through the top, so its edge is 35 mm away.
const shoulder = Bead { center: Point { x: 3600, y: 0, z: 4800 }, radius: 100 }

test "a berry may graze the sugar, but not overlap it by a tenth of a millimeter" {
  expect passes([shoulder], top, 700)
  expect not passes([shoulder], top, 701)
  expect widest_berry([shoulder], top) == 700
}

test "a thick bead can stop a berry that a nearer, thinner one lets by" {
  thick = Bead { center: Point { x: 0, y: 3700, z: 4723 }, radius: 250 }
  expect widest_berry([shoulder, thick], top) == 690
  expect widest_berry([thick, shoulder], top) == 690
}

test "nothing passes through a bead" {
  expect widest_berry([shoulder], Aim.at(shoulder.center)) == 0
}

test "sugar on the far side of the dome is not in the way" {
  opposite = Bead { center: Point { x: -6000, y: 0, z: 0 }, radius: 100 }
  expect passes([opposite], Aim.at(Point { x: 6000, y: 0, z: 0 }), 400)
}
