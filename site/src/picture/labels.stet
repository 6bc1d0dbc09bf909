// Paints the gaps' labels, and keeps them off each other and off a berry.
import browser
import vectors { Vec2, vec2 }
import ./camera { picture_height, picture_width }
import ./shapes { Pen }

pub const usual_size = 24.0

// It names the ring that's round `ring_center`. `size` is the size of its letters.
pub data Label { text: Text, ring_center: Vec2<F64>, ring_radius: F64, size: F64, opacity: F64 }

// A rectangle, by its middle and the way from there to a corner.
pub data Area { center: Vec2<F64>, half: Vec2<F64> }

fn Area.overlaps(self, other: Area) -> Bool {
  (@center.x - other.center.x).abs() < @half.x + other.half.x
    and (@center.y - other.center.y).abs() < @half.y + other.half.y
}

fn Area.in_picture(self) -> Area {
  furthest = vec2(picture_width, picture_height) - @half
  Area { ..self, center: @center.max(@half).min(furthest) }
}

// Moves up or down, as little as it takes to be clear of what's already there.
fn Area.clear_of(self, taken: [Area]) -> Area {
  var heights: List<F64> = [@center.y]
  for other in taken {
    apart = other.half.y + @half.y + 2.0
    heights.extend([other.center.y + apart, other.center.y - apart])
  }

  heights
      .map(y => Area { ..self, center: vec2(@center.x, y) }.in_picture())
      .filter(moved => not taken.any(other => moved.overlaps(other)))
      .min_by(moved => (moved.center.y - @center.y).abs().ordered_bits())
    else @in_picture()
}

// The earlier labels have the first pick of places.
pub fn draw_all(pen: Pen, labels: [Label], take taken: List<Area>) {
  var placed = List<(Label, Area)>()
  for label in labels {
    if label.opacity == 0.0 { continue }
    area = label.wanted_area(pen).clear_of(taken)
    taken.push(area)
    placed.push((label, area))
  }

  for (label, area) in reverse placed { label.draw(pen, area) }
  pen.global_alpha = 1
}

fn Label.font(self) -> Text { "600 {@size}px system-ui, sans-serif" }

// A small ring would be hidden by its label, which goes above it instead.
fn Label.wanted_area(self, pen: Pen) -> Area {
  pen.font = @font()
  half = vec2(pen.measure_text(@text).width / 2.0 + 11.0, @size * 0.75)
  rise = if @ring_radius < 45.0 { @ring_radius + half.y + 6.0 } else { 0.0 }
  Area { center: @ring_center - vec2(0.0, rise), half }
}

fn Label.draw(self, pen: Pen, area: Area) {
  (center, half) = (area.center, area.half)
  pen.global_alpha = @opacity
  @draw_tether(pen, area)
  pen.begin_path()
  pen.round_rect(center.x - half.x, center.y - half.y, half.x * 2.0, half.y * 2.0, half.y)
  pen.fill_style = "#150c0be0"
  pen.fill()
  pen.font = @font()
  pen.text_align = :center
  pen.text_baseline = :middle
  pen.fill_style = "#fbeed7"
  pen.fill_text(@text, center.x, center.y + 1.0)
}

// A label that has had to leave its ring is tied to it, so that it isn't taken for another gap's.
fn Label.draw_tether(self, pen: Pen, area: Area) {
  drop = area.center.y - @ring_center.y
  if drop.abs() <= @ring_radius + area.half.y + 8.0 { return }
  pen.begin_path()
  pen.move_to(@ring_center.x, @ring_center.y)
  pen.line_to(@ring_center.x, area.center.y - drop.sign() * area.half.y)
  pen.stroke_style = "#fff"
  pen.line_width = 2
  pen.stroke()
}
