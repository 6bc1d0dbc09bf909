// Paints the openings, as panes between the strands.
import browser
import math { tau }
import vectors { Vec2, Vec3, vec2 }
import ../rules/cage { Cage }
import ../rules/sugar { dome_radius_mm }
import ../rules/survey { Opening }
import ./camera { Lens, dome_size }
import ./easing { progress }
import ./shades { shade }
import ./shapes { Pen, add_polygon }

const ring_corners = 48

pub fn fill(pen: Pen, lens: Lens, opening: Opening, color: Str) {
  corners = pane(lens, opening)
  if corners.is_empty() { return }
  pen.begin_path()
  add_polygon(pen, corners)
  pen.fill_style = color
  pen.fill()
}

// The shape that's painted for an opening, which is empty if it's all round the back.
fn pane(lens: Lens, opening: Opening) -> List<Vec2<F64>> {
  if opening.outline.all(point => lens.nearness(point) < 0.0) { return [] }
  opening.outline.map(point => on_near_side(lens, point))
}

// A point that's round the back moves out to the dome's outline, so only the near part of a pane
// shows.
fn on_near_side(lens: Lens, point: Vec3<F64>) -> Vec2<F64> {
  place = lens.project(point)
  if lens.nearness(point) >= 0.0 { return place }
  lens.center + (place - lens.center).normalize_or_zero() * dome_size
}

// The shades come in from the narrowest gap to the widest, as `shown` goes from 0 to 1.
pub fn shade_all(pen: Pen, lens: Lens, cage: Cage, shown: F64) {
  for opening in cage.openings {
    start = 0.75 * F64(opening.width) / F64(cage.widest())
    opacity = 0.84 * progress(shown, start, start + 0.25)
    color = shade(opening.width, cage.widest())
    fill(pen, lens, opening, "rgb({color.x} {color.y} {color.z} / {opacity})")
  }
}

// Rings the widest berry that an opening admits, and labels it. Both fade toward the dome's
// outline.
pub fn mark(pen: Pen, lens: Lens, opening: Opening, label: Str) {
  aim = opening.spot()
  radius = F64(opening.width) / 20.0 / dome_radius_mm
  center = aim * (1.0 - radius * radius).sqrt()
  across = aim.unit_perpendicular() else return
  ring = List.filled_by(ring_corners, i => {
    angle = F64(i) / F64(ring_corners) * tau
    lens.project(center + (across * angle.cos() + aim.cross(across) * angle.sin()) * radius)
  })

  pen.global_alpha = progress(lens.nearness(aim), 0.1, 0.3)
  pen.begin_path()
  add_polygon(pen, ring)
  pen.fill_style = "#fff3"
  pen.fill()
  pen.stroke_style = "#150c0b99"
  pen.line_width = 5
  pen.stroke()
  pen.stroke_style = "#fff"
  pen.line_width = 2
  pen.stroke()

  // A small ring would be hidden by its label, which goes above it instead.
  size = radius * dome_size
  draw_label(
    pen,
    lens.project(center) - vec2(0.0, if size < 45.0 { size + 24.0 } else { 0.0 }),
    label,
  )
  pen.global_alpha = 1
}

fn draw_label(pen: Pen, center: Vec2<F64>, label: Str) {
  pen.font = "600 24px system-ui, sans-serif"
  pen.text_align = :center
  pen.text_baseline = :middle
  width = pen.measure_text(label).width + 22.0
  pen.begin_path()
  pen.round_rect(center.x - width / 2.0, center.y - 18.0, width, 36, 18)
  pen.fill_style = "#150c0be0"
  pen.fill()
  pen.fill_style = "#fbeed7"
  pen.fill_text(label, center.x, center.y + 1.0)
}
