test "the cook finds a cage for every recipe, with each opening at its own spot" {
  set_time_limit(120s)
  cage = make_cage(each(Recipe.all), each(0, 1, 20270108))
  expect cage.openings.size >= 30
  for i, opening in cage.openings { expect cage.opening_at(opening.aim.direction()) == i }
}

test "a seed always gives the same cage, and another seed gives another" {
  set_time_limit(120s)
  beads = make_cage(:trellis, 5).beads
  expect make_cage(:trellis, 5).beads == beads and make_cage(:trellis, 6).beads != beads
}
