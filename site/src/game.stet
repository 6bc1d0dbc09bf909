// The state of the cage that's being played, and the clock that moves it along.
import ./kitchen
import ./look_back
import ./motion
import ./on_show { OnShow, Viewing }
import ./picture/bowl { making_seconds }
import ./picture/flight { Flight, flight_seconds, meets_sugar_at }
import ./picture/rest { first_view }
import ./picture/scene { Subject, reveal_seconds }
import ./picture/turntable { Turntable, camera_in_turn, turn_seconds }
import ./rules/cage { largest_berry, smallest_berry }
import ./rules/recipe { Recipe }
import ./rules/round { Round, Stage }
import ./rules/tried { TriedCage }

// A dialog that covers the cage.
pub type Cover = help | notebook

pub var current: Round? = none
var viewing = Viewing {}
var seconds = 0.0
pub var cover: Cover? = none

pub live is_paused = @cover is not none or look_back.is_open
pub live stage = @current?.stage
pub live choice = @current?.choice
pub live has_met_sugar = @stage == :trying and @seconds >= meets_sugar_at
pub live shown = OnShow { subject: Subject.of(@current), seconds: @seconds, viewing: @viewing }

// How long each stage's own animation lasts.
table length_of(stage: Stage?) -> F64 {
  some(:ready)   => making_seconds
  some(:turning) => turn_seconds
  some(:trying)  => flight_seconds
  some(:judged)  => reveal_seconds
  else           => 0.0
}

pub action serve(recipe: Recipe, seed: Int) {
  restart if running

  @current = none
  @viewing.table.glide_to(camera_in_turn(0.0))
  cage = await kitchen.order_cage(recipe, seed)
  @current = Round(cage)
  @seconds = if motion.prefers_stillness() { making_seconds } else { 0.0 }
}

pub fn start_turn() {
  if edit @current is some(round) and round.stage == :ready {
    round.start_turn()
    @seconds = 0.0
  }
}

pub fn end_turn() {
  if edit @current is some(round) and round.stage == :turning {
    round.end_turn()
    @viewing.table = Turntable(camera_in_turn(turn_seconds))
    @seconds = 0.0
  }
}

pub fn choose(opening: Int) {
  if edit @current is some(round) { round.choose(opening) }
}

pub fn handle(change: fn(edit Viewing)) { change(edit @viewing) }

pub fn size_berry(width: Int) {
  if edit @current is some(round) { round.size_berry(width.clamp(smallest_berry, largest_berry)) }
}

// A step is half a millimeter.
pub fn grow_berry(steps: Int) {
  if @current?.berry is some(berry) { size_berry(berry + steps * 5) }
}

pub fn try_berry() {
  if edit @current is some(round) and round.stage == :choosing {
    round.try_berry()
    flight = Flight.of(TriedCage.of(round) else return) else return
    @viewing.table.glide_to(flight.camera())
    @seconds = 0.0
  }
}

fn end_try() {
  if edit @current is some(round) and round.stage == :trying {
    round.end_try()
    @seconds = 0.0
    @viewing.inspected = 0
    @viewing.table.glide_to(first_view(TriedCage.of(round) else return))
  }
}

pub fn pause(cover: Cover) { @cover = cover }

pub fn resume() { @cover = none }

task animate {
  run while not @is_paused and (@seconds < length_of(@stage) or @viewing.table.is_moving())

  await motion.each_frame(elapsed => advance(elapsed))
}

fn advance(elapsed: F64) {
  @seconds = min(@seconds + elapsed, length_of(@stage))
  @viewing.advance(elapsed)
  if @stage == :turning { @viewing.table = Turntable(camera_in_turn(@seconds)) }
  if @seconds < length_of(@stage) { return }
  match @stage {
    some(:turning) => end_turn()
    some(:trying) => end_try()
    else => {}
  }
}
