// The state of the cage that's being played, and the clock that moves it along.
import vectors { Vec2 }
import worker
import ./picture/bowl { making_seconds }
import ./picture/camera { Camera }
import ./picture/flight { Flight, flight_seconds, meets_sugar_at }
import ./picture/scene { Scene, reveal_seconds }
import ./picture/turntable { Turntable, camera_in_turn, turn_seconds }
import ./rules/cage { largest_berry, smallest_berry }
import ./rules/cook
import ./rules/recipe { Recipe }
import ./rules/round { Round, Stage }

// A dialog that covers the cage.
pub type Cover = help | notebook

pub var current: Round? = none
var table = Turntable(camera_in_turn(0.0))
var seconds = 0.0
pub var cover: Cover? = none

// The opening that the player last asked about, once the cage has been judged.
pub var inspected = 0

// Where the mouse is in the picture, unless it's dragging.
var pointer: Vec2<F64>? = none

pub live is_paused = @cover is not none
pub live stage = @current?.stage
pub live choice = @current?.choice
pub live has_met_sugar = @stage == :trying and @seconds >= meets_sugar_at
pub live can_be_handled = @stage == :choosing or @stage == :judged
pub live pointed = if @pointer is some(place) { opening_under(place) } else { none }
pub live notable = notable_openings()

pub live picture = Scene {
  round: @current,
  camera: @table.camera,
  seconds: @seconds,
  pointed: @pointed,
  notable: @notable,
}

// They're those that rank in the first three, the player's own, and the one that's being inspected.
fn notable_openings() -> List<Int> {
  round = @current else return []
  List
    .filled_by(round.cage.openings.size, i => i)
    .filter(i => round.cage.rank(i) <= 3 or i == round.choice or i == @inspected)
}

// How long each stage's own animation lasts.
table length_of(stage: Stage?) -> F64 {
  some(:ready)   => making_seconds
  some(:turning) => turn_seconds
  some(:trying)  => flight_seconds
  some(:judged)  => reveal_seconds
  else           => 0.0
}

// The cook may survey a dozen cages before one will do, so that happens off the page's thread.
pub action serve(recipe: Recipe, seed: Int) {
  restart if running

  @current = none
  @table.glide_to(camera_in_turn(0.0))
  cage = await worker.run(() => cook.make_cage(recipe, seed)) else cook.make_cage(recipe, seed)
  @current = Round(cage)
  @seconds = if prefers_stillness() { making_seconds } else { 0.0 }
}

// Then the making is skipped, and the camera cuts instead of gliding.
fn prefers_stillness() -> Bool { Window.matches_media("(prefers-reduced-motion: reduce)") }

pub fn start_turn() {
  if edit @current is some(round) and round.stage == :ready {
    round.start_turn()
    @seconds = 0.0
  }
}

pub fn end_turn() {
  if edit @current is some(round) and round.stage == :turning {
    round.end_turn()
    @table = Turntable(camera_in_turn(turn_seconds))
    @seconds = 0.0
  }
}

fn opening_under(place: Vec2<F64>) -> Int? {
  if not @can_be_handled { return none }
  round = try @current
  round.cage.opening_at(try @table.camera.lens().point_at(place))
}

pub fn point_at(place: Vec2<F64>?) { @pointer = place }

pub fn tap(place: Vec2<F64>) {
  if opening_under(place) is some(opening) { pick(opening) }
}

// Moves up or down the line of openings at the front of the cage.
pub fn pick_at_front(step: Int) {
  round = @current else return
  front = round.cage.openings_up_from(@table.goal().round)
  picked = if round.stage == :judged { some(@inspected) } else { round.choice }
  from =
    front.find_where(opening => opening == picked) else (if step > 0 { -1 } else { front.size })
  if front.get(from + step) is some(opening) { pick(opening) }
}

fn pick(opening: Int) {
  if @stage == :judged { @inspected = opening }
  if edit @current is some(round) { round.choose(opening) }
}

// Turns an opening to face the player, so that it's seen with no foreshortening.
pub fn inspect(opening: Int) {
  if @current is some(round) and round.stage == :judged {
    @inspected = opening
    @table.glide_to(Camera.facing(round.cage.openings[opening].spot()))
  }
}

pub fn size_berry(width: Int) {
  if edit @current is some(round) { round.size_berry(width.clamp(smallest_berry, largest_berry)) }
}

// A step is half a millimeter.
pub fn grow_berry(steps: Int) {
  if @current?.berry is some(berry) { size_berry(berry + steps * 5) }
}

pub fn try_berry() {
  if edit @current is some(round) and round.stage == :choosing {
    round.try_berry()
    flight = Flight.of(round) else return
    @table.glide_to(flight.camera())
    @seconds = 0.0
  }
}

fn end_try() {
  if edit @current is some(round) and round.stage == :trying {
    round.end_try()
    @seconds = 0.0
  }

  inspect(0)
}

// The cage can be spun while the player chooses, but it can't be tilted until it has been judged.
pub fn drag(across: F64, down: F64) {
  if @can_be_handled {
    @table.drag(across, if @stage == :judged { down } else { 0.0 })
  }
}

pub fn spin(angle: F64) {
  goal = @table.goal()
  if @can_be_handled {
    @table.glide_to(Camera { ..goal, round: goal.round + angle })
  }
}

pub fn fling(across_a_second: F64) {
  if @can_be_handled { @table.fling(across_a_second) }
}

pub fn pause(cover: Cover) { @cover = cover }

pub fn resume() { @cover = none }

task animate {
  run while not @is_paused and (@seconds < length_of(@stage) or @table.is_moving())

  var last_frame = await Window.next_frame()
  loop {
    now = await Window.next_frame()

    // A hidden tab gets no frames, so a long gap counts as a short one, and the turn isn't missed.
    advance(min(now - last_frame, 250.0) / 1000.0)
    last_frame = now
  }
}

fn advance(elapsed: F64) {
  @seconds = min(@seconds + elapsed, length_of(@stage))
  if prefers_stillness() { @table = Turntable(@table.goal()) } else { @table.advance(elapsed) }
  if @stage == :turning { @table = Turntable(camera_in_turn(@seconds)) }
  if @seconds < length_of(@stage) { return }
  match @stage {
    some(:turning) => end_turn()
    some(:trying) => end_try()
    else => {}
  }
}
