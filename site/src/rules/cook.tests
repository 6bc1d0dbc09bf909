import fnv

test "the cook finds a cage for every recipe, with each opening at its own spot" {
  set_time_limit(120s)
  cage = make_cage(each(Recipe.all), each(0, 1, 20270108))
  expect cage.openings.size >= 30
  for i, opening in cage.openings { expect cage.opening_at(opening.spot()) == i }
}

test "a seed always gives the same cage, and another seed gives another" {
  set_time_limit(120s)
  beads = make_cage(:trellis, 5).beads
  expect make_cage(:trellis, 5).beads == beads and make_cage(:trellis, 6).beads != beads
}

// It changes if any bead moves or swells by a hundredth of a millimeter.
fn fingerprint(cage: Cage) -> Int {
  beads = cage.beads.map(bead => "{bead.center.x} {bead.center.y} {bead.center.z} {bead.radius}")
  Int(fnv.hash_32(beads.join(",").bytes))
}

// If these change, a link that has already been shared no longer gives the cages that were played.
test "a batch's number gives the cages that it always has" {
  set_time_limit(120s)
  (batch, expected) = each(
    (1, [0x5af14c84, 0xad1a1124, 0xc63812f1, 0x287eb0bc, 0xa34361b7]),
    (123, [0xdab42448, 0x74309b44, 0xce7b0489, 0x101b9d0c, 0xbc184106]),
    (654_321, [0xba427f2a, 0xd829df77, 0xcacd0fbb, 0x742f3cef, 0x86f66984]),
    (20_270_108, [0x6f8ae235, 0xd2fe3642, 0x77438b22, 0xd4dac2ff, 0xdf8adaae]),
    (99_999_999, [0xf7b76dbc, 0xca40edf2, 0x9095e26b, 0x8cb3d6ed, 0x0df79784]),
  )
  expect Recipe.all.map(recipe => fingerprint(make_cage(recipe, batch))) == expected
}
