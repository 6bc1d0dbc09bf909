// Puts the whole picture together, from the back to the front.
import browser
import vectors { vec2 }
import ../rules/round { Round }
import ../rules/tried { TriedCage }
import ../wording { millimeters, ordinal }
import ./bowl
import ./camera { Camera, Lens, picture_height, picture_width }
import ./caramel { Ribbons }
import ./flight { Flight, meets_sugar_at, stoppers_of }
import ./fruit
import ./gaps
import ./labels { Area, Label }
import ./plate
import ./rest { resting_place }
import ./shapes { Pen, begin_disk }

pub const reveal_seconds = 1.8

// What's on the plate. It's the bowl while the cook is at work. A cage that has changed since its
// try can't be shown, so then the plate is empty.
pub type Subject = bowl | in_play(Round) | judged(TriedCage) | changed_cage

pub fn Subject.of(current: Round?) -> Subject {
  round = current else return :bowl
  if round.stage == :judged and TriedCage.of(round) is some(tried) { return :judged(tried) }
  :in_play(round)
}

// `seconds` is the time since the round's stage began. `inspected` is the opening that the player
// last asked about, and `pointed` is the one that's under the pointer.
pub data Scene { subject: Subject, camera: Camera, seconds: F64, inspected: Int, pointed: Int? }

pub fn Scene.draw(self, pen: Pen, units_per_pixel: F64) {
  lens = @camera.lens()
  pen.clear_rect(0, 0, picture_width, picture_height)
  plate.draw(pen, lens)
  match @subject {
    :changed_cage => {}
    :bowl => bowl.draw(pen, lens)
    :in_play(round) if round.stage == :ready =>
      bowl.draw_making(pen, lens, round.cage.strands, @seconds)
    :in_play(round) => @draw_in_play(pen, lens, round)
    :judged(tried) => @draw_judged(pen, lens, tried, units_per_pixel)
  }
}

fn Scene.draw_in_play(self, pen: Pen, lens: Lens, round: Round) {
  if round.stage != :turning { fruit.draw_saucer(pen) }
  openings = round.cage.openings
  ribbons = Ribbons(round.cage.strands, lens)
  ribbons.draw_far(pen, lens)
  if @pointed is some(opening) { gaps.fill(pen, lens, openings[opening], "#fbeed722") }
  if round.choice is some(opening) { gaps.fill(pen, lens, openings[opening], "#3fe0d09c") }
  ribbons.draw_near(pen, lens)
  if round.stage == :choosing { fruit.draw(pen, fruit.saucer, round.berry) }
  if TriedCage.of(round) is some(tried) and Flight.of(tried) is some(flight) {
    draw_flight(pen, lens, round, flight, @seconds)
  }
}

fn Scene.draw_judged(self, pen: Pen, lens: Lens, tried: TriedCage, units_per_pixel: F64) {
  (berry, passed) = (tried.verdict.berry, tried.verdict.passed)
  if not passed { fruit.draw_saucer(pen) }
  ribbons = Ribbons(tried.cage.strands, lens)
  ribbons.draw_far(pen, lens)
  gaps.shade_all(pen, lens, tried.cage.value, @seconds / reveal_seconds)

  // A berry that passed is behind the shading, but is painted over it, or it could hardly be seen.
  resting = if passed { lens.project(resting_place(tried)) } else { fruit.saucer }
  if passed { fruit.draw_halo(pen, resting, berry) }
  fruit.draw(pen, resting, berry)
  ribbons.draw_near(pen, lens)
  caramel.redden(pen, lens, stoppers_of(tried))

  marked = @marked(tried)
  names = marked.map(opening => @label(lens, tried, opening, units_per_pixel))
  for i, opening in marked {
    gaps.draw_ring(pen, lens, tried.cage.openings[opening], names[i].opacity)
  }

  labels.draw_all(pen, names, [
    Area { center: resting, half: vec2(1.0, 1.0) * fruit.painted_radius(berry) },
  ])
}

// The player's own gap comes first, and is the only one that doesn't wait for the shading.
fn Scene.marked(self, tried: TriedCage) -> List<Int> {
  var marked = tried.notable(@inspected)
  if @pointed is some(opening) and not marked.has(opening) { marked.push(opening) }
  marked
    .filter(opening => opening == tried.choice or @seconds == reveal_seconds)
    .sorted_by(opening => opening != tried.choice)
}

fn Scene.label(self, lens: Lens, tried: TriedCage, opening: Int, units_per_pixel: F64) -> Label {
  gap = tried.cage.openings[opening]
  rank = ordinal(tried.cage.rank(opening))
  width: Text = if opening == @pointed { ", {millimeters(gap.width)}" } else { "" }
  if opening != tried.choice { return gaps.label(lens, gap, "{rank}{width}") }
  gaps.own_label(lens, gap, "{rank} · yours{width}", units_per_pixel)
}

fn draw_flight(pen: Pen, lens: Lens, round: Round, flight: Flight, time: F64) {
  if time >= meets_sugar_at { caramel.redden(pen, lens, flight.stoppers) }
  position = flight.position(time)
  center = lens.project(position).mix(fruit.saucer, flight.in_saucer(time))
  fruit.draw(pen, center, round.berry)
  if flight.in_saucer(time) > 0.0 { return }

  // The sugar that's nearer than the berry is painted over it again.
  pen.save()
  begin_disk(pen, center, fruit.painted_radius(round.berry) + 1.0)
  pen.clip()
  Ribbons(round.cage.strands, lens, cut_at: max(0.0, lens.nearness(position))).draw_near(pen, lens)
  pen.restore()
}
