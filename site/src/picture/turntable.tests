test "the cage turns just once, and is left seen from above" {
  expect camera_in_turn(0.0) == Camera { round: 0.0, up: 0.42 }
  expect camera_in_turn(4.5).round.is_near(-pi, 1e-9) and camera_in_turn(4.5).up == 0.42
  expect camera_in_turn(each(9.0, 60.0)) == Camera { round: -tau, up: 1.0 }
}

test "a glide arrives, a spin dies down, and a drag stops either" {
  var table = Turntable(Camera { round: 0.0, up: 1.0 })
  table.glide_to(Camera { round: 3.0, up: 0.3 })
  for _ in 0..100 { table.advance(0.02) }
  expect table.camera == Camera { round: 3.0, up: 0.3 } and not table.is_moving()

  table.fling(345.0)
  for _ in 0..100 { table.advance(0.02) }
  expect table.camera.round.is_near(2.75, 0.01) and not table.is_moving()

  table.fling(345.0)
  table.drag(0.0, 5000.0)
  expect table.camera.up == pi / 2.0 and not table.is_moving()
}
