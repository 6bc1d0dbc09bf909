// The making of a cage: the cook flicks the strands over an upturned bowl, and takes the bowl away.
import browser
import math { pi, tau }
import vectors { vec2 }
import ../rules/sugar { Strand }
import ./camera { Lens, dome_size }
import ./caramel { Ribbons }
import ./easing { ease, progress }
import ./shapes { Pen, glow }

const flicking_seconds = 2.6
pub const making_seconds = 3.3

pub fn draw(pen: Pen, lens: Lens) {
  pen.begin_path()
  pen.arc(lens.center.x, lens.center.y, dome_size, pi, tau)
  pen.ellipse(lens.center.x, lens.center.y, dome_size, dome_size * lens.eye.z, 0, 0, pi)
  lit = lens.center + vec2(-0.35, -0.55) * dome_size
  pen.fill_style =
    glow(pen, lit, dome_size * 1.6, ["#b9bcc6", "#62626e", "#3b3841", "#231f26", "#3a2f31"])
  pen.fill()
}

pub fn draw_making(pen: Pen, lens: Lens, strands: [Strand], seconds: F64) {
  laid = laid_so_far(strands, progress(seconds, 0.0, flicking_seconds))
  ribbons = Ribbons(laid, lens)
  ribbons.draw_far(pen, lens)
  pen.global_alpha = 1.0 - ease(seconds, flicking_seconds, making_seconds)
  draw(pen, lens)
  pen.global_alpha = 1
  ribbons.draw_near(pen, lens)
}

// Several strands are landing at any moment, and the spoon goes to and fro.
fn laid_so_far(strands: [Strand], share: F64) -> List<Strand> {
  var laid = List<Strand>()
  for i, strand in strands {
    start = 0.85 * F64(i) / F64(strands.size)
    size = strand.beads.size
    count = (progress(share, start, start + 0.15) * F64(size)).to_int_clamped(0, size)
    if count < 2 { continue }
    beads = if i % 2 == 0 { strand.beads[..count] } else { strand.beads[size - count..] }
    laid.push(Strand { beads })
  }

  laid
}
