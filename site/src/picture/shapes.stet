// Paths and paints that several parts of the picture use.
import browser
import math { tau }
import vectors { Vec2 }

pub type Pen = CanvasRenderingContext2D

// Adds a closed shape to the pen's path.
pub fn add_polygon(pen: Pen, corners: [Vec2<F64>]) {
  first = corners.first() else return
  pen.move_to(first.x, first.y)
  for corner in corners[1..] { pen.line_to(corner.x, corner.y) }
  pen.line_to(first.x, first.y)
}

// Starts a path that's a circle, or an ellipse if it's squashed.
pub fn begin_disk(pen: Pen, center: Vec2<F64>, radius: F64, squash: F64 = 1.0) {
  pen.begin_path()
  pen.ellipse(center.x, center.y, radius, radius * squash, 0, 0, tau)
}

// A gradient that runs evenly through some colors, from the center outward.
pub fn glow(pen: Pen, center: Vec2<F64>, radius: F64, colors: [Str]) -> CanvasGradient {
  gradient = pen.create_radial_gradient(center.x, center.y, 0, center.x, center.y, radius)
  for i, color in colors {
    gradient.add_color_stop(F64(i) / F64(colors.size - 1), color)
  }

  gradient
}
