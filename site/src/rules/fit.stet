// Whether a berry fits. A berry is aimed at a point, and travels along the straight line from
// far outside, through that point, to the middle of the dome.
import ./sugar { Aim, Bead }

pub const max_width = 1200

// A berry's diameter, in tenths of a millimeter. The limit is the width of the whole dome.
pub type Width = Int where 0 <= it <= max_width

// Whether the berry overlaps this bead anywhere on its way. overlap.stet proves that it says so.
pub fn blocks(bead: Bead, aim: Aim, width: Width) -> Bool {
  radii = width * 5 + bead.radius
  spare = bead.center.dot(bead.center) - radii * radii
  along = aim.dot(bead.center)

  // The berry comes nearest to a bead on the far side of the dome at the very end of its way.
  if along <= 0 { return spare < 0 }
  i128(spare) * aim.squared_length() < i128(along) * along
}

pub fn passes(beads: [Bead], aim: Aim, width: Width) -> Bool {
  beads.all(bead => not blocks(bead, aim, width))
}

// The widest berry that passes, or 0 if none does.
pub fn widest_berry(beads: [Bead], aim: Aim) -> Width {
  claim every width in 1..=max_width { passes(beads, aim, width) == (width <= result) }

  var widest: Width = max_width
  for bead in beads { widest = widest_past(bead, aim, widest) }

  widest
}

fn widest_past(bead: Bead, aim: Aim, limit: Width) -> Width {
  claim result <= limit
  claim every width in 1..=limit { blocks(bead, aim, width) == (width > result) }

  var widest = limit
  while widest > 0 and blocks(bead, aim, widest) { widest -= 1 }

  prove every width in 1..=widest { not blocks(bead, aim, width) } by {
    blocks_wider_berries(bead, aim, width, widest)
  }

  widest
}

proof fn blocks_wider_berries(bead: Bead, aim: Aim, width: Width, wider: Width) {
  require width <= wider
  claim if blocks(bead, aim, width) { blocks(bead, aim, wider) }

  small = width * 5 + bead.radius
  large = wider * 5 + bead.radius
  prove small * small <= large * large
}
