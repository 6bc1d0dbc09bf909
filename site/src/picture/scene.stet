// Puts the whole picture together, from the back to the front.
import browser
import ../rules/cage { Cage }
import ./camera { Camera, picture_height, picture_width }
import ./caramel { Ribbons }
import ./plate
import ./shapes { Pen }

pub fn draw(pen: Pen, cage: Cage, camera: Camera) {
  lens = camera.lens()
  ribbons = Ribbons(cage.strands, lens)
  pen.clear_rect(0, 0, picture_width, picture_height)
  plate.draw(pen, lens)
  ribbons.draw_far(pen, lens)
  ribbons.draw_near(pen, lens)
}
