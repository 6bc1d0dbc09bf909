// How the camera moves: the cage's one turn, a drag and the spin that it leaves, and a glide.
import math { pi, tau }
import ./camera { Camera, dome_size }
import ./easing { ease }

pub const turn_seconds = 9.0

// The cage turns while it's seen from the side. Then the player has to choose from high above it,
// where the gaps near the rim look squashed.
const side_view = 0.42
const high_view = 1.0
const lowest_view = 0.1

pub fn camera_in_turn(seconds: F64) -> Camera {
  // Half of the motion is steady, so that the middle of the turn isn't rushed.
  turned = (min(seconds / turn_seconds, 1.0) + ease(seconds, 0.0, turn_seconds)) / 2.0
  risen = ease(seconds, turn_seconds - 1.5, turn_seconds)
  Camera { round: -tau * turned, up: side_view + (high_view - side_view) * risen }
}

// A spin is in radians a second.
type Motion = still | spinning(F64) | gliding(Camera)

pub type Turntable { pub readonly camera: Camera, motion: Motion = :still }

pub fn Turntable.new(camera: Camera) -> Turntable { Turntable { camera } }

// Where the camera will be once a glide has ended.
pub fn Turntable.goal(self) -> Camera {
  if @motion is :gliding(goal) { goal } else { @camera }
}

pub fn Turntable.glide_to(edit self, goal: Camera) { @motion = :gliding(goal) }

pub fn Turntable.tilt(edit self, angle: F64) {
  goal = @goal()
  @glide_to(Camera { ..goal, up: (goal.up + angle).clamp(lowest_view, pi / 2.0) })
}

// Distances and speeds are in the picture's units, so the front of the dome follows the pointer.
pub fn Turntable.drag(edit self, across: F64, down: F64) {
  @camera.round -= across / dome_size
  @camera.up = (@camera.up + down / dome_size).clamp(lowest_view, pi / 2.0)
  @motion = :still
}

pub fn Turntable.fling(edit self, across_a_second: F64) {
  @motion = :spinning((-across_a_second / dome_size).clamp(-8.0, 8.0))
}

pub fn Turntable.is_moving(self) -> Bool { @motion is not :still }

pub fn Turntable.advance(edit self, seconds: F64) {
  match @motion {
    :still => {}
    :spinning(spin) => {
      @camera.round += spin * seconds
      @motion = if spin.abs() < 0.05 { :still } else { :spinning(spin * (-4.0 * seconds).exp()) }
    }
    :gliding(goal) => {
      @camera = @camera.toward(goal, 1.0 - (-6.0 * seconds).exp())
      end = @camera.toward(goal, 1.0)
      if (end.round - @camera.round).hypot(end.up - @camera.up) < 0.002 { self = Turntable(goal) }
    }
  }
}
