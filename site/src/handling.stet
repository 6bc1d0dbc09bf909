// What the pointer and the keys do to the cage that's on show. That's the one in play, unless the
// player is looking back.
import vectors { Vec2 }
import ./game
import ./look_back
import ./picture/camera { Camera }
import ./picture/scene { Scene }
import ./picture/turntable { Turntable }
import ./rules/cage { Cage }

// Where the mouse is in the picture, unless it's dragging.
var pointer: Vec2<F64>? = none

live scene = if look_back.is_open { look_back.picture } else { game.picture }
live table = if look_back.is_open { look_back.table } else { game.table }
live is_judged = @scene.subject is :judged(_)
live held_cage = cage_to_handle()

pub live can_be_handled = @held_cage is not none
pub live inspected = @scene.inspected
pub live pointed = if @pointer is some(place) { opening_under(place) } else { none }
pub live picture = Scene { ..@scene, pointed: @pointed }

fn cage_to_handle() -> Frozen<Cage>? {
  match @scene.subject {
    :in_play(round) if round.stage == :choosing => round.cage
    :judged(tried) => tried.cage
    else => none
  }
}

fn pick(opening: Int) {
  if look_back.is_open { look_back.pick(opening) } else { game.pick(opening) }
}

fn move_table(move: fn(edit Turntable)) {
  if not @can_be_handled { return }
  if look_back.is_open { look_back.move_table(move) } else { game.move_table(move) }
}

fn opening_under(place: Vec2<F64>) -> Int? {
  (try @held_cage).opening_at(try @scene.camera.lens().point_at(place))
}

pub fn point_at(place: Vec2<F64>?) { @pointer = place }

pub fn tap(place: Vec2<F64>) {
  if opening_under(place) is some(opening) { pick(opening) }
}

// Moves up or down the line of openings at the front of the cage.
pub fn pick_at_front(step: Int) {
  front = (@held_cage else return).openings_up_from(@table.goal().round)
  picked = if @is_judged { some(@inspected) } else { game.choice }
  from =
    front.find_where(opening => opening == picked) else (if step > 0 { -1 } else { front.size })
  if front.get(from + step) is some(opening) { pick(opening) }
}

// Turns an opening to face the player, so that it's seen with no foreshortening.
pub fn inspect(opening: Int) {
  :judged(tried) = @scene.subject else return
  facing = Camera.facing(tried.cage.openings[opening].spot())
  pick(opening)
  move_table(table => table.glide_to(facing))
}

// The cage can be spun while the player chooses, but it can't be tilted until it has been judged.
pub fn drag(across: F64, down: F64) {
  allowed = if @is_judged { down } else { 0.0 }
  move_table(table => table.drag(across, allowed))
}

pub fn spin(angle: F64) {
  goal = @table.goal()
  move_table(table => table.glide_to(Camera { ..goal, round: goal.round + angle }))
}

pub fn tilt(angle: F64) {
  if @is_judged { move_table(table => table.tilt(angle)) }
}

pub fn fling(across_a_second: F64) { move_table(table => table.fling(across_a_second)) }
