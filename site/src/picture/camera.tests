import ../rules/cook
import ../rules/recipe { Recipe }

test "from the side, the top of the dome is straight above the middle of its base" {
  lens = Camera { round: 0.0, up: 0.0 }.lens()
  expect lens.project(vec3(0.0, 0.0, 1.0)) == vec2(470.0, 215.0)
  expect lens.project(vec3(0.0, 1.0, 0.0)) == vec2(815.0, 560.0)
  expect lens.point_at(vec2(470.0, 214.0)) is none and lens.point_at(vec2(470.0, 561.0)) is none
}

test "a camera goes the shorter way round" {
  halfway = Camera { round: tau + 0.1, up: 0.0 }.toward(Camera { round: -0.3, up: 1.0 }, 0.5)
  expect halfway.round.is_near(tau - 0.1, 1e-9) and halfway.up == 0.5
}

test "pointing at an opening finds that same opening, however the cage is turned" {
  set_time_limit(120s)
  cage = cook.make_cage(each(Recipe.all), 3)
  for step in 0..60 {
    lens = Camera { round: F64(step) * 0.37, up: F64(step % 6) * 0.3 }.lens()
    for i, opening in cage.openings {
      spot = opening.spot()
      if lens.nearness(spot) < 0.1 { continue }
      expect lens.point_at(lens.project(spot)) is some(point) and cage.opening_at(point) == i
    }
  }
}
