// What the pointer and the keys do to the cage that's on show. That's the one in play, unless the
// player is looking back.
import vectors { Vec2 }
import ./game
import ./look_back
import ./on_show { Viewing }
import ./picture/camera { Camera }
import ./rules/cage { Cage }

// Where the mouse is in the picture, unless it's dragging.
var pointer: Vec2<F64>? = none

live shown = if look_back.is_open { look_back.shown } else { game.shown }
live is_judged = @shown.subject is :judged(_)
live held_cage = cage_to_handle()

pub live can_be_handled = @held_cage is not none
pub live inspected = @shown.viewing.inspected
pub live pointed = if @pointer is some(place) { opening_under(place) } else { none }
pub live picture = @shown.scene(@pointed)

fn cage_to_handle() -> Frozen<Cage>? {
  match @shown.subject {
    :in_play(round) if round.stage == :choosing => round.cage
    :judged(tried) => tried.cage
    else => none
  }
}

fn handle(change: fn(edit Viewing)) {
  if not @can_be_handled { return }
  if look_back.is_open { look_back.handle(change) } else { game.handle(change) }
}

// A look back never has a cage in play, so it can't choose the game's gap.
fn pick(opening: Int) {
  if @shown.subject is :in_play(_) {
    game.choose(opening)
  } else {
    handle(it => it.inspected = opening)
  }
}

fn opening_under(place: Vec2<F64>) -> Int? {
  (try @held_cage).opening_at(try @shown.camera().lens().point_at(place))
}

pub fn point_at(place: Vec2<F64>?) { @pointer = place }

pub fn tap(place: Vec2<F64>) {
  if opening_under(place) is some(opening) { pick(opening) }
}

// Moves up or down the line of openings at the front of the cage.
pub fn pick_at_front(step: Int) {
  front = (@held_cage else return).openings_up_from(@shown.viewing.table.goal().round)
  picked = if @is_judged { some(@inspected) } else { game.choice }
  from =
    front.find_where(opening => opening == picked) else (if step > 0 { -1 } else { front.size })
  if front.get(from + step) is some(opening) { pick(opening) }
}

// Turns an opening to face the player, so that it's seen with no foreshortening.
pub fn inspect(opening: Int) {
  :judged(tried) = @shown.subject else return
  facing = Camera.facing(tried.cage.openings[opening].spot())
  pick(opening)
  handle(it => it.table.glide_to(facing))
}

// The cage can be spun while the player chooses, but it can't be tilted until it has been judged.
pub fn drag(across: F64, down: F64) {
  allowed = if @is_judged { down } else { 0.0 }
  handle(it => it.table.drag(across, allowed))
}

pub fn spin(angle: F64) {
  goal = @shown.viewing.table.goal()
  handle(it => it.table.glide_to(Camera { ..goal, round: goal.round + angle }))
}

pub fn tilt(angle: F64) {
  if @is_judged { handle(it => it.table.tilt(angle)) }
}

pub fn fling(across_a_second: F64) { handle(it => it.table.fling(across_a_second)) }
