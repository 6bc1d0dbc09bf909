// The color of a gap, by what it admits. It gets steadily lighter, so it can be read without hues.
import vectors { Vec3, vec3 }
import ../rules/cage { Berry }
import ../rules/fit { Width }

const ramp = [
  vec3(30.0, 14.0, 48.0),
  vec3(66.0, 34.0, 120.0),
  vec3(48.0, 84.0, 178.0),
  vec3(28.0, 166.0, 178.0),
  vec3(190.0, 255.0, 214.0),
]

// It gives red, green and blue, from 0 to 255.
pub fn shade(width: Width, widest: Berry) -> Vec3<F64> {
  along = F64(width) / F64(widest) * F64(ramp.size - 1)
  below = along.to_int_clamped(0, ramp.size - 2)
  ramp[below].mix(ramp[below + 1], along - F64(below)).map(F64.round)
}

expect shade(200, 200) == vec3(190.0, 255.0, 214.0) and shade(25, 200) == vec3(48.0, 24.0, 84.0)
