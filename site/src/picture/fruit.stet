// Paints a berry, to the same scale as the cage. Its kind follows its size.
import browser
import math { tau }
import vectors { Vec2, vec2 }
import ../rules/cage { Berry }
import ../rules/sugar { dome_radius_mm }
import ./camera { dome_size }
import ./shapes { Pen, add_polygon, begin_disk, glow }

pub const saucer = vec2(868.0, 748.0)

pub table Fruit | light: Literal | skin: Literal | shade: Literal {
  redcurrant    | "#ff9d8a"      | "#e8262d"     | "#750812"
  blueberry     | "#b4c4f5"      | "#5468bd"     | "#1d2258"
  cranberry     | "#fa7f8e"      | "#c01840"     | "#560619"
  gooseberry    | "#ecf7b0"      | "#9cc447"     | "#3d6018"
  grape         | "#dcaae8"      | "#8845a3"     | "#37134c"
}

pub table kind(berry: Berry) -> Fruit {
  30..=119  => :redcurrant
  120..=189 => :blueberry
  190..=239 => :cranberry
  240..=299 => :gooseberry
  else      => :grape
}

// A width is in tenths of a millimeter, and this is in dome radii.
pub fn radius(width: Int) -> F64 { F64(width) / 20.0 / dome_radius_mm }

// The same, in the picture's units.
pub fn painted_radius(width: Int) -> F64 { radius(width) * dome_size }

pub fn draw(pen: Pen, center: Vec2<F64>, berry: Berry) {
  size = painted_radius(berry)
  fruit = kind(berry)
  lit = center + vec2(-0.35, -0.42) * size
  begin_disk(pen, center, size)
  pen.fill_style = glow(pen, lit, size * 1.5, [fruit.light, fruit.skin, fruit.shade])
  pen.fill()
  pen.fill_style = glow(pen, lit, size * 0.24, ["#fffd", "#fff8", "#fff0"])
  pen.fill()
  draw_calyx(pen, center + vec2(0.34, -0.3) * size, size * 0.22, fruit.shade)
}

// A dark edge sets a berry off from a shade of its own color.
pub fn draw_halo(pen: Pen, center: Vec2<F64>, berry: Berry) {
  begin_disk(pen, center, painted_radius(berry) + 5.0)
  pen.fill_style = "#150c0b"
  pen.fill()
}

// This is the little star where the flower was.
fn draw_calyx(pen: Pen, center: Vec2<F64>, size: F64, color: Str) {
  corners = List.filled_by(10, i => {
    angle = F64(i) / 10.0 * tau
    center + vec2(angle.cos(), angle.sin() * 0.85) * (if i % 2 == 0 { size } else { size * 0.5 })
  })

  pen.begin_path()
  add_polygon(pen, corners)
  pen.fill_style = color
  pen.fill()
}

// The saucer's rings are 10, 20, 30 and 40 mm across.
pub fn draw_saucer(pen: Pen) {
  begin_disk(pen, saucer, painted_radius(420))
  pen.fill_style = glow(pen, saucer, painted_radius(420), ["#100b0d", "#1a1112", "#2b1c18"])
  pen.fill()
  pen.line_width = 2
  pen.stroke_style = "#9a7338"
  pen.stroke()
  pen.line_width = 1
  pen.stroke_style = "#9a733855"
  for width in 100..=400 by 100 {
    begin_disk(pen, saucer, painted_radius(width))
    pen.stroke()
  }
}
