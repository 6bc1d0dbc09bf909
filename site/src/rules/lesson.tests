import ./cook
import ./recipe { Recipe }
import ./samples { place }

fn gap(degrees_up: F64, area_mm2: F64, round: F64 = 0.0) -> Opening {
  Opening { patch: 0, aim: Aim.toward(place(round, degrees_up)), width: 200, area_mm2, outline: [] }
}

test "the rim lesson is for a widest gap that's under 30 degrees up, if the chosen one isn't" {
  round = each(0.0, 45.0, 200.0)
  (low, high) = (gap(29.99, 500.0, round: round), gap(30.01, 500.0, round: round))
  expect lessons_of(high, low) == [Lesson.rim]
  expect lessons_of(low, high).is_empty()
  expect lessons_of(low, gap(5.0, 500.0)).is_empty()
  expect lessons_of(gap(90.0, 500.0), high).is_empty()
}

test "the sprawl lesson takes more area, and not just as much" {
  expect lessons_of(gap(50.0, 500.1), gap(50.0, 500.0)) == [Lesson.sprawl]
  expect lessons_of(gap(50.0, 500.0), gap(50.0, 500.0)).is_empty()
}

test "real cages give the lessons that were worked out for them" {
  set_time_limit(120s)
  (recipe, batch, opening, width, expected) = each(
    (Recipe.trellis, 1, 1, 229, "rim"),
    (Recipe.trellis, 1, 2, 220, ""),
    (Recipe.trellis, 1, 3, 220, "rim"),
    (Recipe.fan, 1, 2, 189, "sprawl"),
    (Recipe.crown, 1, 1, 237, ""),
    (Recipe.curls, 1, 0, 297, ""),
    (Recipe.curls, 20270123, 2, 197, "rim sprawl"),
  )
  openings = cook.make_cage(recipe, batch).openings
  expect openings[opening].width == width
  expect lessons_of(openings[opening], openings[0]).map(lesson => lesson.name).join(" ") == expected
}
