// A cage on show. The game and a look back each have their own.
import ./motion
import ./picture/camera { Camera }
import ./picture/scene { Scene, Subject }
import ./picture/turntable { Turntable, camera_in_turn }

// This is the part that the player can handle. `inspected` is the opening that they last asked
// about, once the cage has been judged.
pub data Viewing { table: Turntable = Turntable(camera_in_turn(0.0)), inspected: Int = 0 }

pub fn Viewing.advance(edit self, elapsed: F64) {
  if motion.prefers_stillness() {
    @table = Turntable(@table.goal())
  } else {
    @table.advance(elapsed)
  }
}

// `seconds` is how far the subject's animation has got.
pub data OnShow { subject: Subject, seconds: F64, viewing: Viewing }

pub fn OnShow.camera(self) -> Camera { @viewing.table.camera }

pub fn OnShow.scene(self, pointed: Int?) -> Scene {
  Scene {
    subject: @subject,
    camera: @camera(),
    seconds: @seconds,
    inspected: @viewing.inspected,
    pointed,
  }
}
