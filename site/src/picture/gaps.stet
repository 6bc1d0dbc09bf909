// Paints the openings, as panes between the strands.
import browser
import vectors { Vec2, Vec3 }
import ../rules/survey { Opening }
import ./camera { Lens, dome_size }
import ./shapes { Pen, add_polygon }

pub fn fill(pen: Pen, lens: Lens, opening: Opening, color: Str) {
  if opening.outline.all(point => lens.nearness(point) < 0.0) { return }
  pen.begin_path()
  add_polygon(pen, opening.outline.map(point => on_near_side(lens, point)))
  pen.fill_style = color
  pen.fill()
}

// A point that's round the back moves out to the dome's outline, so only the near part of a pane
// shows.
fn on_near_side(lens: Lens, point: Vec3<F64>) -> Vec2<F64> {
  place = lens.project(point)
  if lens.nearness(point) >= 0.0 { return place }
  lens.center + (place - lens.center).normalize_or_zero() * dome_size
}
