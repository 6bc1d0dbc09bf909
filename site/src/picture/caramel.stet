// Paints the strands, each as wide as its beads really are. Every coat goes over all of the strands
// before the next, so they seem to melt together where they cross.
import browser
import vectors { Vec2, vec2 }
import ../rules/sugar { Bead, Strand }
import ./camera { Lens, dome_size, per_mm }
import ./shapes { Pen, glow }

const beads_per_joint = 3
const toward_light = vec2(-0.6, -0.8)

// A place along a strand. `normal` points across it, and `glint` is how much it catches the light.
type Joint { center: Vec2<F64>, normal: Vec2<F64>, radius: F64, glint: F64, is_knobbly: Bool }

// The strands, cut into the parts that are nearer and further than something. That's the dome's
// outline, unless `cut_at` gives another nearness.
pub type Ribbons { far: List<List<Joint>> = [], near: List<List<Joint>> = [] }

pub fn Ribbons.new(strands: [Strand], lens: Lens, cut_at: F64 = 0.0) -> Ribbons {
  var ribbons = Ribbons {}
  for strand in strands { ribbons.add(strand, lens, cut_at) }
  ribbons
}

fn Ribbons.add(edit self, strand: Strand, lens: Lens, cut_at: F64) {
  last = strand.beads.size - 1
  var run = List<Joint>(), was_near = lens.nearness(strand.beads[0].center.direction()) >= cut_at
  for at in 0..=last {
    if at % beads_per_joint != 0 and at != last and not is_knobbly(strand.beads, at) { continue }
    joint = joint_at(strand, at, lens)
    is_near = lens.nearness(strand.beads[at].center.direction()) >= cut_at
    run.push(joint)
    if is_near != was_near or at == last {
      edit half = if was_near { @near } else { @far }
      half.push(replace(edit run, [joint]))
      was_near = is_near
    }
  }
}

// Whether the strand swells into a drip here, or turns by over 20 degrees, as at the tip of a curl.
// Such a bead needs a joint of its own, or the ribbon would cut it off.
fn is_knobbly(beads: [Bead], at: Int) -> Bool {
  if at == 0 or at == beads.size - 1 { return false }
  (before, here, after) = (beads[at - 1], beads[at], beads[at + 1])
  if (before.radius - 2 * here.radius + after.radius).abs() > 10 { return true }
  coming = here.center.direction() - before.center.direction()
  going = after.center.direction() - here.center.direction()
  coming.dot(going) <= 0.94 * (coming.length_squared() * going.length_squared()).sqrt()
}

fn joint_at(strand: Strand, at: Int, lens: Lens) -> Joint {
  beads = strand.beads
  before = beads[max(at - 1, 0)].center.direction()
  after = beads[min(at + 1, beads.size - 1)].center.direction()
  along = (after - before).normalize_or_zero()
  flat = vec2(along.dot(lens.right), along.dot(lens.down))

  // A thread glints where it runs square to the line halfway between the light and the eye.
  slant = flat.dot(toward_light) * 0.45 + lens.nearness(along) * 0.9
  Joint {
    center: lens.project(beads[at].center.direction()),
    normal: flat.normalize_or_zero().perpendicular(),
    radius: beads[at].radius_mm() * per_mm,
    glint: max(0.0, 1.0 - slant.abs() * 3.0),
    is_knobbly: is_knobbly(beads, at),
  }
}

// The far side is kept dim, so that it isn't mistaken for the edge of a near gap. It brightens at
// the dome's outline, where it joins the near side.
pub fn Ribbons.draw_far(self, pen: Pen, lens: Lens) {
  paint = glow(pen, lens.center, dome_size, ["#331d0e", "#a85d14"])
  paint.add_color_stop(0.93, "#3d220f")
  pen.fill_style = paint
  fill_body(pen, @far)
}

pub fn Ribbons.draw_near(self, pen: Pen, lens: Lens) {
  lit = lens.center + toward_light * (dome_size * 0.45)
  pen.fill_style = glow(pen, lit, dome_size * 1.5, ["#b4600f", "#8f450b", "#642d08"])
  fill_body(pen, @near)
  pen.fill_style = glow(pen, lit, dome_size * 1.5, ["#ffc955", "#f0a02a", "#c26e16"])
  fill_coat(pen, @near, 0.22, _ => 0.62)
  pen.fill_style = "#fff6d8"
  fill_coat(pen, @near, 0.4, joint => joint.glint * 0.3)
}

pub fn redden(pen: Pen, lens: Lens, beads: [Bead]) {
  pen.fill_style = "#ff3040"
  for bead in beads {
    if lens.nearness(bead.center.direction()) < 0.0 { continue }
    shapes.begin_disk(pen, lens.project(bead.center.direction()), bead.radius_mm() * per_mm + 0.5)
    pen.fill()
  }
}

// A ribbon folds flat where it doubles back, so a knobbly bead is also painted by itself.
fn fill_body(pen: Pen, runs: [List<Joint>]) {
  fill_coat(pen, runs, 0.0, _ => 1.0)
  for run in runs {
    for joint in run {
      if not joint.is_knobbly { continue }
      shapes.begin_disk(pen, joint.center, joint.radius)
      pen.fill()
    }
  }
}

// `width` and `shift`, which is toward the light, are shares of the strand's own radius.
fn fill_coat(pen: Pen, runs: [List<Joint>], shift: F64, width: fn(Joint) -> F64) {
  for run in runs {
    pen.begin_path()
    for joint in run { add_edge(pen, joint, shift, width(joint)) }
    for joint in reverse run { add_edge(pen, joint, shift, -width(joint)) }
    pen.fill()
  }
}

fn add_edge(pen: Pen, joint: Joint, shift: F64, across: F64) {
  edge = joint.edge(shift, across)
  pen.line_to(edge.x, edge.y)
}

fn Joint.edge(self, shift: F64, across: F64) -> Vec2<F64> {
  @center + @normal * ((across + shift * @normal.dot(toward_light)) * @radius)
}
