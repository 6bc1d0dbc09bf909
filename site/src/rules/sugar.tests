// Whole numbers are at their sparsest just beside a simple ratio, such as 1 : 2 : 2.
test "rounding an aim moves it by under 0.0001 mm" (x: i8, y: i8, z: u8, nudge: (i8, i8)) {
  simple = vec3(F64(x % 4), F64(y % 4), F64(z % 4 + 1)).normalize_or_zero()
  spot = (simple + vec3(F64(nudge.0), F64(nudge.1), 0.0) * 1e-5).normalize_or_zero()
  aimed_at = Aim.toward(spot).direction()
  expect (aimed_at - spot).length() * dome_radius_mm < 0.0001
}
