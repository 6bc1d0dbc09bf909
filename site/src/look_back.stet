// The state of the tried cage that the player is looking back at. It has its own viewing, and
// imports neither the game nor the batch, so it can't disturb them.
import ./kitchen
import ./motion
import ./on_show { OnShow, Viewing }
import ./picture/rest { first_view }
import ./picture/scene { Subject, reveal_seconds }
import ./picture/turntable { Turntable }
import ./rules/notebook { BatchNumber }
import ./rules/recipe { Recipe }
import ./rules/tried { TriedCage }
import ./rules/verdict { Verdict }

pub data PastTry { batch: BatchNumber, recipe: Recipe, verdict: Verdict }

pub var opened: PastTry? = none

// It's the bowl until the cage has been made again.
pub var subject = Subject.bowl
var viewing = Viewing {}

pub live is_open = @opened is not none
pub live shown = OnShow { subject: @subject, seconds: reveal_seconds, viewing: @viewing }

pub action open(past: PastTry) {
  restart if running

  @opened = past
  @subject = :bowl
  @viewing = Viewing {}
  cage = await kitchen.order_cage(past.recipe, past.batch)
  if TriedCage.recall(Frozen.of(cage), past.verdict) is some(tried) {
    @viewing.table = Turntable(first_view(tried))
    @subject = :judged(tried)
  } else {
    @subject = :changed_cage
  }
}

pub fn close() {
  open.stop()
  @opened = none
}

pub fn handle(change: fn(edit Viewing)) { change(edit @viewing) }

task animate {
  run while @is_open and @viewing.table.is_moving()

  await motion.each_frame(elapsed => @viewing.advance(elapsed))
}
