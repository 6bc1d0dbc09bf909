// What it means for a berry to overlap a bead, and the proof that `fit.blocks` tests just that.
// Nothing in this file is part of the built page.
import ./fit { Width, blocks }
import ./sugar { Aim, Bead }

// Whether the berry overlaps the bead when its center is at `aim * step / steps`. Every length is
// multiplied by `steps`, so that this can ask about any fraction of the way.
pub spec fn overlaps_at(bead: Bead, aim: Aim, width: Width, step: Int, steps: Int) -> Bool {
  x = aim.x * step - bead.center.x * steps
  y = aim.y * step - bead.center.y * steps
  z = aim.z * step - bead.center.z * steps
  radii = (width * 10 / 2 + bead.radius) * steps
  step >= 0 and steps > 0 and x * x + y * y + z * z < radii * radii
}

// A bead that the berry would overlap, anywhere on its way, blocks it.
pub proof fn an_overlap_blocks(bead: Bead, aim: Aim, width: Width, step: Int, steps: Int) {
  claim if overlaps_at(bead, aim, width, step, steps) { blocks(bead, aim, width) }

  if overlaps_at(bead, aim, width, step, steps) {
    // The squared distance to the bead is a parabola in how far the berry has gone.
    overlap_is_a_parabola(bead, aim, width, step, steps)
    when_a_parabola_dips(
      aim.squared_length(),
      aim.dot(bead.center),
      spare(bead, width),
      step,
      steps,
    )
  }
}

// Nothing else does: a blocked berry overlaps the bead at the end of its way, or as it goes by.
pub proof fn only_an_overlap_blocks(bead: Bead, aim: Aim, width: Width) {
  claim if blocks(bead, aim, width) {
    overlaps_at(bead, aim, width, 0, 1)
      or overlaps_at(bead, aim, width, aim.dot(bead.center), aim.squared_length())
  }

  overlap_is_a_parabola(bead, aim, width, 0, 1)
  prove if aim.squared_length() <= 0 { aim.x == 0 and aim.y == 0 and aim.z == 0 }
  bottom_of_a_parabola(aim.squared_length(), aim.dot(bead.center), spare(bead, width))
}

pub spec fn spare(bead: Bead, width: Width) -> Int {
  bead.center.dot(bead.center) - (width * 5 + bead.radius) * (width * 5 + bead.radius)
}

// This is a·t² − 2b·t + c at t = step / steps, multiplied by steps².
spec fn parabola(a: Int, b: Int, c: Int, step: Int, steps: Int) -> Int {
  a * step * step - 2 * b * step * steps + c * steps * steps
}

proof fn overlap_is_a_parabola(bead: Bead, aim: Aim, width: Width, step: Int, steps: Int) {
  claim overlaps_at(bead, aim, width, step, steps)
    == (step >= 0
      and steps > 0
      and parabola(aim.squared_length(), aim.dot(bead.center), spare(bead, width), step, steps) < 0)
}

proof fn when_a_parabola_dips(a: Int, b: Int, c: Int, step: Int, steps: Int) {
  require a >= 0, step >= 0, steps > 0, parabola(a, b, c, step, steps) < 0
  claim if b <= 0 { c < 0 } else { c * a < b * b }

  // This completes the square, which shows that only the last term can be negative.
  off_bottom = a * step - b * steps
  prove a * parabola(a, b, c, step, steps)
    == off_bottom * off_bottom + steps * steps * (c * a - b * b)
  prove if a > 0 { a * parabola(a, b, c, step, steps) < 0 }
}

proof fn bottom_of_a_parabola(a: Int, b: Int, c: Int) {
  claim if a > 0 and c * a < b * b { parabola(a, b, c, b, a) < 0 }
}
