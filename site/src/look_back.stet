// The state of the tried cage that the player is looking back at. It has a turntable of its own,
// and imports neither the game nor the batch, so it can't disturb them.
import ./kitchen
import ./motion
import ./picture/rest { first_view }
import ./picture/scene { Scene, Subject, reveal_seconds }
import ./picture/turntable { Turntable, camera_in_turn }
import ./rules/notebook { BatchNumber }
import ./rules/recipe { Recipe }
import ./rules/tried { TriedCage }
import ./rules/verdict { Verdict }

pub data PastTry { batch: BatchNumber, recipe: Recipe, verdict: Verdict }

pub var opened: PastTry? = none

// It's the bowl until the cage has been made again, and nothing if the cage has changed.
pub var subject = Subject.bowl
pub var table = Turntable(camera_in_turn(0.0))
var inspected = 0

pub live is_open = @opened is not none

pub live picture = Scene {
  subject: @subject,
  camera: @table.camera,
  seconds: reveal_seconds,
  inspected: @inspected,
}

pub action open(past: PastTry) {
  restart if running

  @opened = past
  @subject = :bowl
  @table = Turntable(camera_in_turn(0.0))
  @inspected = 0
  cage = await kitchen.order_cage(past.recipe, past.batch)
  if TriedCage.recall(Frozen.of(cage), past.verdict) is some(tried) {
    @table = Turntable(first_view(tried))
    @subject = :judged(tried)
  } else {
    @subject = :nothing
  }
}

pub fn close() {
  open.stop()
  @opened = none
}

pub fn pick(opening: Int) { @inspected = opening }

pub fn move_table(move: fn(edit Turntable)) { move(edit @table) }

task animate {
  run while @is_open and @table.is_moving()

  await motion.each_frame(elapsed => motion.advance_table(edit @table, elapsed))
}
