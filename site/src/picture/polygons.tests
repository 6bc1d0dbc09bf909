// What a canvas would paint, worked out without one.
import math { tau }
import vectors { Vec2, vec2 }

// Whether filling a polygon paints this place. As on a canvas, that's if it winds round the place.
pub fn covers(polygon: [Vec2<F64>], place: Vec2<F64>) -> Bool {
  var turns = 0
  for i, from in polygon {
    to = polygon[(i + 1) % polygon.size]
    if from.y <= place.y < to.y and (to - from).cross(place - from) > 0.0 { turns += 1 }
    if to.y <= place.y < from.y and (to - from).cross(place - from) < 0.0 { turns -= 1 }
  }

  turns != 0
}

pub fn circle(center: Vec2<F64>, radius: F64) -> List<Vec2<F64>> {
  List.filled_by(16, i => {
    angle = F64(i) / 16.0 * tau
    center + vec2(angle.cos(), angle.sin()) * radius
  })
}
