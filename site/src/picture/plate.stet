// The dark, gilt-edged plate that the cage turns on.
import browser
import math { tau }
import vectors { vec2, vec3 }
import ./camera { Lens, dome_size }
import ./shapes { Pen, begin_disk, glow }

const plate_size = 1.16 * dome_size
const dot_count = 48

pub fn draw(pen: Pen, lens: Lens) {
  squash = lens.eye.z
  thickness = vec2(0.0, -16.0 * lens.down.z)

  // A few faint rings make a soft shadow, and cost much less than a blur.
  begin_disk(pen, lens.center + thickness * 1.4, plate_size, squash: squash)
  pen.stroke_style = "rgb(0 0 0 / 0.1)"
  for width in 12..=48 by 12 {
    pen.line_width = width
    pen.stroke()
  }

  for layer in 1..=4 {
    begin_disk(pen, lens.center + thickness * (F64(layer) / 4.0), plate_size, squash: squash)
    pen.fill_style = "#33210f"
    pen.fill()
  }

  begin_disk(pen, lens.center, plate_size, squash: squash)
  lit = lens.center + vec2(-90.0, -60.0 * squash)
  pen.fill_style = glow(pen, lit, plate_size * 1.3, ["#2b1c18", "#1a1112", "#100b0d"])
  pen.fill()
  pen.stroke_style = "#9a7338"
  pen.line_width = 2
  pen.stroke()
  draw_dots(pen, lens)
}

// The dots go round with the cage, which shows how far it has turned.
fn draw_dots(pen: Pen, lens: Lens) {
  pen.fill_style = "#8a6632"
  for i in 0..dot_count {
    angle = F64(i) / F64(dot_count) * tau
    center = lens.project(vec3(angle.cos(), angle.sin(), 0.0) * 1.1)
    begin_disk(pen, center, if i % 4 == 0 { 4.5 } else { 2.0 }, squash: lens.eye.z)
    pen.fill()
  }
}
