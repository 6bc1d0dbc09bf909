// Finds the patches of the dome that the sugar walls off from each other. The strands are stamped
// on a fine grid over the chart, and what's left is flooded, one patch at a time. So strands that
// only touch divide a patch just as those that cross do.
import vectors { Vec2, Vec3, vec2 }
import ./chart
import ./sugar { Bead }

// A cell is narrower than the neck between two beads, so a flood can't leak through a strand.
pub const cell_mm = 0.4
const side = 490

// Going from a cell to its neighbors, counterclockwise.
const steps = [1, side, -1, -side]

// Any other label is a patch's number.
const solid = -1
const unflooded = -2

type Step { from: Int, to: Int }

// The outline runs just inside the sugar that surrounds the patch.
pub data Patch { outline: List<Vec3<F64>>, area_mm2: F64 }
pub type Patches { labels: List<i16>, pub readonly all: List<Patch> }

pub fn Patches.new(beads: [Bead]) -> Patches { flood_all(stamped(beads)) }

// Whether no step between two open cells of the grid leads from one color to another.
spec fn changes_only_at_walls(colors: [i16], grid: [i16]) -> Bool {
  colors.size == grid.size and every a in 0..grid.size {
    every b in 0..grid.size {
      if are_neighbors(a, b) and grid[a] != solid and grid[b] != solid { colors[a] == colors[b] }
    }
  }
}

spec fn are_neighbors(a: Int, b: Int) -> Bool {
  b == a + 1 or b == a - 1 or b == a + side or b == a - side
}

// Whether the cells of each patch all have the same color.
spec fn is_even_on_patches(colors: [i16], labels: [i16]) -> Bool {
  colors.size == labels.size and every a in 0..labels.size {
    every b in 0..labels.size {
      if labels[a] >= 0 and labels[a] == labels[b] { colors[a] == colors[b] }
    }
  }
}

fn flood_all(grid: [i16]) -> Patches {
  proved require every label in grid { label == solid or label == unflooded }

  // Every open cell is in a patch, and no solid one is.
  claim result.labels.size == grid.size
  claim every cell, label in result.labels {
    if grid[cell] == solid { label == solid } else { 0 <= label < result.all.size }
  }

  // No gap is split, since the patch never changes along an open path.
  claim changes_only_at_walls(result.labels, grid)

  // No two gaps are joined. If they were, giving each its own color would put two in one patch.
  claim every colors: List<i16> {
    if changes_only_at_walls(colors, grid) { is_even_on_patches(colors, result.labels) }
  }

  var labels = grid.list(), all = List<Patch>()
  for start in 0..labels.size {
    invariant every cell, label in labels {
      (label == solid) == (grid[cell] == solid)
        and unflooded <= label < all.size
        and (cell >= start or label != unflooded)
    }

    if labels[start] != unflooded { continue }
    area_mm2 = flood(edit labels, start, i16(all.size))
    all.push(Patch { outline: outline(labels, start), area_mm2 })
  }

  Patches { labels, all }
}

// The number of the patch at a place on the chart. It's none on the sugar, and off the dome.
pub fn Patches.at(self, place: Vec2<F64>) -> Int? {
  label = Int(@labels[line_at(place.y) * side + line_at(place.x)])
  if label >= 0 { label } else { none }
}

// Whether any of a patch is in a square of the chart.
pub fn Patches.reaches(self, patch: Int, center: Vec2<F64>, half_side: F64) -> Bool {
  for row in line_at(center.y - half_side)..=line_at(center.y + half_side) {
    for column in line_at(center.x - half_side)..=line_at(center.x + half_side) {
      if @labels[row * side + column] == patch { return true }
    }
  }

  false
}

// The grid's outermost cells are off the dome, so they can stand for all that lies beyond them.
fn line_at(mm: F64) -> Int {
  (mm / cell_mm + F64(side / 2)).floor().to_int_clamped(0, side - 1)
}

fn center_of(cell: Int) -> Vec2<F64> {
  vec2(F64(cell % side - side / 2) + 0.5, F64(cell / side - side / 2) + 0.5) * cell_mm
}

fn is_on_dome(cell: Int) -> Bool { center_of(cell).length() < chart.radius_mm }

fn stamped(beads: [Bead]) -> List<i16> {
  var labels =
    List.filled_by(side * side, cell => i16(if is_on_dome(cell) { unflooded } else { solid }))
  var clipping = List<Step>()
  for bead in beads { stamp(edit labels, edit clipping, bead) }

  // Where two strands barely touch, the neck between them is narrower than a cell, and a flood
  // could step over it. So a step that clips a bead, with sugar on both sides of it, is walled off.
  for step in clipping {
    if labels[step.to] == solid { continue }
    across = if (step.to - step.from).abs() == 1 { side } else { 1 }
    if labels[step.from - across] == solid and labels[step.from + across] == solid {
      labels[step.from] = solid
    }
  }

  labels
}

// On the chart a bead is an ellipse, which is longer in the direction that runs round the dome.
// `clipping` gets the steps that pass through it, though neither of their cells is in it.
fn stamp(edit labels: [i16], edit clipping: List<Step>, bead: Bead) {
  center = chart.flatten(bead.center.direction())
  outward = center.normalize() else vec2(1.0, 0.0)
  stretch = chart.stretch(center)
  radius = bead.radius_mm()
  clip_radius = radius.hypot(cell_mm / 2.0)
  reach = clip_radius * stretch
  for row in line_at(center.y - reach)..=line_at(center.y + reach) {
    for column in line_at(center.x - reach)..=line_at(center.x + reach) {
      cell = row * side + column
      if labels[cell] == solid { continue }
      here = unstretched(center_of(cell) - center, outward, stretch)
      if here.length() <= radius {
        labels[cell] = solid
      } else if here.length() <= clip_radius {
        for step in steps {
          there = unstretched(center_of(cell + step) - center, outward, stretch)
          if clips(here, there, radius) { clipping.push(Step { from: cell, to: cell + step }) }
        }
      }
    }
  }
}

fn unstretched(offset: Vec2<F64>, outward: Vec2<F64>, stretch: F64) -> Vec2<F64> {
  vec2(offset.dot(outward), offset.cross(outward) / stretch)
}

// Whether the way between two places dips into a circle that's centered on the origin.
fn clips(from: Vec2<F64>, to: Vec2<F64>, radius: F64) -> Bool {
  way = to - from
  from.dot(way) < 0.0 < to.dot(way) and from.cross(way).abs() <= radius * way.length()
}

// Labels every cell that can be reached from `start`, and returns their area on the dome.
fn flood(edit labels: [i16], start: Int, label: i16) -> F64 {
  proved require label >= 0 and labels.get(start) == unflooded
  proved require every other in labels { other != label }
  claim every cell, now in labels {
    now == (old labels)[cell] or (now == label and (old labels)[cell] == unflooded)
  }

  claim labels[start] == label
  claim every a in 0..labels.size {
    every b in 0..labels.size {
      if are_neighbors(a, b) and labels[a] == label { labels[b] != unflooded }
    }
  }

  claim every colors: List<i16> {
    if changes_only_at_walls(colors, old labels) {
      every cell, now in labels {
        if now == label { colors[cell] == colors[start] }
      }
    }
  }

  var waiting: List<Int> = [start], area = 0.0
  labels[start] = label
  while waiting.pop() is some(cell) {
    invariant every at, now in labels {
      now == (old labels)[at] or (now == label and (old labels)[at] == unflooded)
    }

    invariant every at in waiting { labels.get(at) == label }

    // A flooded cell with a dry neighbor is still waiting for its turn.
    invariant every a in 0..labels.size {
      every b in 0..labels.size {
        if are_neighbors(a, b) and labels[a] == label and labels[b] == unflooded { waiting.has(a) }
      }
    }

    area += cell_mm * cell_mm / chart.stretch(center_of(cell))
    for step in steps {
      if labels[cell + step] != unflooded { continue }
      labels[cell + step] = label
      waiting.push(cell + step)
    }
  }

  area
}

// Walks once round a patch with a hand on the wall to the right. `start` is the patch's first cell,
// so there's a wall below it.
fn outline(labels: [i16], start: Int) -> List<Vec3<F64>> {
  var walls = List<Int>(), cell = start, facing = 0
  loop {
    right = (facing + 3) % 4
    walls.push(cell + steps[right])
    ahead = cell + steps[facing]
    if labels[ahead] != labels[start] {
      facing = (facing + 1) % 4
    } else if labels[ahead + steps[right]] != labels[start] {
      cell = ahead
    } else {
      cell = ahead + steps[right]
      facing = right
    }

    if cell == start and facing == 0 { break }
  }

  // Every third cell of the wall is enough to draw by.
  List.filled_by(walls.size.ceil_div(3), i => chart.lift(center_of(walls[i * 3])))
}
