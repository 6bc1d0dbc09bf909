fn label_at(x: F64, y: F64) -> Area { Area { center: vec2(x, y), half: vec2(80.0, 18.0) } }

const berry = Area { center: vec2(470.0, 400.0), half: vec2(50.0, 50.0) }

test "a label stays where it is unless it's in the way, and then takes the shorter way out" {
  expect label_at(600.0, 400.0).clear_of([berry]) == label_at(600.0, 400.0)
  expect label_at(500.0, 410.0).clear_of([berry]) == label_at(500.0, 470.0)
  expect label_at(500.0, 390.0).clear_of([berry]) == label_at(500.0, 330.0)
  expect label_at(500.0, 410.0).clear_of([berry, label_at(450.0, 490.0)]) == label_at(500.0, 330.0)
}

test "a label is never cut off by the edge of the picture" {
  expect label_at(60.0, 1.0).clear_of([]) == label_at(80.0, 18.0)
  expect label_at(470.0, 20.0).clear_of([label_at(470.0, 30.0)]) == label_at(470.0, 68.0)
}
