// A flat map of the dome, in millimeters, with the top at its middle and the rim as a circle. It
// keeps distances from the top, and stretches the others. So two places are never further apart on
// the dome than they are on the chart.
import math { pi }
import vectors { Vec2, Vec3, vec3 }
import ./sugar { dome_radius_mm }

pub const radius_mm = dome_radius_mm * pi / 2.0

pub fn flatten(direction: Vec3<F64>) -> Vec2<F64> {
  from_top = direction.xy().length().atan2(direction.z)
  direction.xy().normalize_or_zero() * (from_top * dome_radius_mm)
}

pub fn lift(place: Vec2<F64>) -> Vec3<F64> {
  from_top = place.length() / dome_radius_mm
  outward = place.normalize_or_zero() * from_top.sin()
  vec3(outward.x, outward.y, from_top.cos())
}

// How much the chart stretches a length that runs round the dome at this place.
pub fn stretch(place: Vec2<F64>) -> F64 {
  from_top = place.length() / dome_radius_mm
  if from_top == 0.0 { 1.0 } else { from_top / from_top.sin() }
}
