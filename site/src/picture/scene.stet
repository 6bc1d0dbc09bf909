// Puts the whole picture together, from the back to the front.
import browser
import ../rules/round { Round }
import ./camera { Camera, Lens, picture_height, picture_width }
import ./caramel { Ribbons }
import ./flight { Flight, flight_seconds, meets_sugar_at }
import ./fruit
import ./gaps
import ./plate
import ./shapes { Pen, begin_disk }

// There's no round while the cook is at work. `seconds` is the time since its stage began, and
// `pointed` is the opening that's under the pointer.
pub data Scene { round: Round?, camera: Camera, seconds: F64, pointed: Int? }

pub fn Scene.draw(self, pen: Pen) {
  lens = @camera.lens()
  pen.clear_rect(0, 0, picture_width, picture_height)
  plate.draw(pen, lens)
  round = @round else return
  ribbons = Ribbons(round.cage.strands, lens)
  ribbons.draw_far(pen, lens)
  @draw_panes(pen, lens, round)
  ribbons.draw_near(pen, lens)
  if round.stage is :ready | :turning { return }

  fruit.draw_saucer(pen)
  if Flight.of(round) is some(flight) {
    draw_flight(
      pen,
      lens,
      round,
      flight,
      if round.stage == :trying { @seconds } else { flight_seconds },
    )
  } else {
    fruit.draw(pen, fruit.saucer, round.berry)
  }
}

fn Scene.draw_panes(self, pen: Pen, lens: Lens, round: Round) {
  openings = round.cage.openings
  if @pointed is some(opening) { gaps.fill(pen, lens, openings[opening], "#fbeed722") }
  if round.choice is some(opening) { gaps.fill(pen, lens, openings[opening], "#cfe6ff88") }
}

fn draw_flight(pen: Pen, lens: Lens, round: Round, flight: Flight, time: F64) {
  if time >= meets_sugar_at { caramel.redden(pen, lens, flight.stoppers) }
  position = flight.position(time)
  center = lens.project(position).mix(fruit.saucer, flight.in_saucer(time))
  fruit.draw(pen, center, round.berry)
  if flight.in_saucer(time) > 0.0 { return }

  // The sugar that's nearer than the berry is painted over it again.
  pen.save()
  begin_disk(pen, center, fruit.radius(round.berry) + 1.0)
  pen.clip()
  Ribbons(round.cage.strands, lens, cut_at: max(0.0, lens.nearness(position))).draw_near(pen, lens)
  pen.restore()
}
