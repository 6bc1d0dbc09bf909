// Paints the openings, as panes between the strands.
import browser
import math { tau }
import vectors { Vec2, Vec3 }
import ../rules/cage { Cage }
import ../rules/survey { Opening }
import ./camera { Lens, dome_size }
import ./easing { progress }
import ./fruit
import ./labels { Label }
import ./shades { shade }
import ./shapes { Pen, add_polygon }

const ring_corners = 48

pub fn fill(pen: Pen, lens: Lens, opening: Opening, color: Str) {
  corners = pane(lens, opening)
  if corners.is_empty() { return }
  pen.begin_path()
  add_polygon(pen, corners)
  pen.fill_style = color
  pen.fill()
}

// The shape that's painted for an opening, which is empty if it's all round the back.
fn pane(lens: Lens, opening: Opening) -> List<Vec2<F64>> {
  if opening.outline.all(point => lens.nearness(point) < 0.0) { return [] }
  opening.outline.map(point => on_near_side(lens, point))
}

// A point that's round the back moves out to the dome's outline, so only the near part of a pane
// shows.
fn on_near_side(lens: Lens, point: Vec3<F64>) -> Vec2<F64> {
  place = lens.project(point)
  if lens.nearness(point) >= 0.0 { return place }
  lens.center + (place - lens.center).normalize_or_zero() * dome_size
}

// The shades come in from the narrowest gap to the widest, as `shown` goes from 0 to 1.
pub fn shade_all(pen: Pen, lens: Lens, cage: Cage, shown: F64) {
  for opening in cage.openings {
    start = 0.75 * F64(opening.width) / F64(cage.widest())
    opacity = 0.84 * progress(shown, start, start + 0.25)
    color = shade(opening.width, cage.widest())
    fill(pen, lens, opening, "rgb({color.x} {color.y} {color.z} / {opacity})")
  }
}

// It goes round the widest berry that an opening admits, as that's halfway through. Its lengths are
// in dome radii.
pub data Ring { center: Vec3<F64>, radius: F64 }

pub fn Ring.of(opening: Opening) -> Ring {
  radius = fruit.radius(opening.width)
  Ring { center: opening.spot() * (1.0 - radius * radius).sqrt(), radius }
}

pub fn draw_ring(pen: Pen, lens: Lens, opening: Opening, opacity: F64) {
  aim = opening.spot()
  ring = Ring.of(opening)
  across = aim.unit_perpendicular() else return
  corners = List.filled_by(ring_corners, i => {
    angle = F64(i) / F64(ring_corners) * tau
    outward = across * angle.cos() + aim.cross(across) * angle.sin()
    lens.project(ring.center + outward * ring.radius)
  })

  pen.global_alpha = opacity
  pen.begin_path()
  add_polygon(pen, corners)
  pen.fill_style = "#fff3"
  pen.fill()
  pen.stroke_style = "#150c0b99"
  pen.line_width = 5
  pen.stroke()
  pen.stroke_style = "#fff"
  pen.line_width = 2
  pen.stroke()
  pen.global_alpha = 1
}

// It fades toward the dome's outline.
pub fn label(lens: Lens, opening: Opening, text: Str) -> Label {
  ring = Ring.of(opening)
  Label {
    text,
    ring_center: lens.project(ring.center),
    ring_radius: ring.radius * dome_size,
    size: labels.usual_size,
    opacity: progress(lens.nearness(opening.spot()), 0.1, 0.3),
  }
}

// The player's own label doesn't fade, or shrink with the picture to less than 11 pixels.
pub fn own_label(lens: Lens, opening: Opening, text: Str, units_per_pixel: F64) -> Label {
  Label {
    ..label(lens, opening, text),
    size: max(labels.usual_size, 11.0 * units_per_pixel),
    opacity: if lens.nearness(opening.spot()) >= 0.0 { 1.0 } else { 0.0 },
  }
}
