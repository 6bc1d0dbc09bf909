// What a canvas would paint, worked out without one.
import vectors { Vec2 }

// Whether filling a polygon paints this place. As on a canvas, that's if it winds round the place.
pub fn covers(polygon: [Vec2<F64>], place: Vec2<F64>) -> Bool {
  var turns = 0
  for i, from in polygon {
    to = polygon[(i + 1) % polygon.size]
    if from.y <= place.y < to.y and (to - from).cross(place - from) > 0.0 { turns += 1 }
    if to.y <= place.y < from.y and (to - from).cross(place - from) < 0.0 { turns -= 1 }
  }

  turns != 0
}
