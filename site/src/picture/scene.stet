// Puts the whole picture together, from the back to the front.
import browser
import ../rules/round { Round }
import ./camera { Camera, picture_height, picture_width }
import ./caramel { Ribbons }
import ./plate
import ./shapes { Pen }

// There's no round while the cook is at work. `seconds` is the time since its stage began.
pub data Scene { round: Round?, camera: Camera, seconds: F64 }

pub fn Scene.draw(self, pen: Pen) {
  lens = @camera.lens()
  pen.clear_rect(0, 0, picture_width, picture_height)
  plate.draw(pen, lens)
  round = @round else return
  ribbons = Ribbons(round.cage.strands, lens)
  ribbons.draw_far(pen, lens)
  ribbons.draw_near(pen, lens)
}
