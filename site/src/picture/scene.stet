// Puts the whole picture together, from the back to the front.
import browser
import ../rules/round { Round }
import ./camera { Camera, picture_height, picture_width }
import ./caramel { Ribbons }
import ./fruit
import ./gaps
import ./plate
import ./shapes { Pen }

// There's no round while the cook is at work. `seconds` is the time since its stage began, and
// `pointed` is the opening that's under the pointer.
pub data Scene { round: Round?, camera: Camera, seconds: F64, pointed: Int? }

pub fn Scene.draw(self, pen: Pen) {
  lens = @camera.lens()
  pen.clear_rect(0, 0, picture_width, picture_height)
  plate.draw(pen, lens)
  round = @round else return
  ribbons = Ribbons(round.cage.strands, lens)
  ribbons.draw_far(pen, lens)
  if @pointed is some(opening) {
    gaps.fill(pen, lens, round.cage.openings[opening], "#fbeed722")
  }

  if round.choice is some(opening) {
    gaps.fill(pen, lens, round.cage.openings[opening], "#cfe6ff88")
  }

  ribbons.draw_near(pen, lens)
  if round.stage == :choosing {
    fruit.draw_saucer(pen)
    fruit.draw(pen, fruit.saucer, round.berry)
  }
}
