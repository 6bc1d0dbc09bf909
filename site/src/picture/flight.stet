// The berry's way from the saucer to the chosen gap, and then through it or back again. This only
// acts out a verdict that has already been reached. Lengths are in dome radii, and times in
// seconds.
import math
import vectors { Vec3, vec3 }
import ../rules/fit
import ../rules/sugar { Bead, dome_radius_mm }
import ../rules/tried { TriedCage }
import ./camera { Camera }
import ./easing { ease, progress }
import ./fruit
import ./rest { inner_radius, resting_place }

const lined_up_at = 1.1
pub const meets_sugar_at = 2.0
const falls_at = 2.6
pub const flight_seconds = 3.5
const hover_height = 1.55

// `rest` is where the berry ends up, and is none if it sticks.
pub data Flight { aim: Vec3<F64>, radius: F64, stoppers: List<Bead>, rest: Vec3<F64>? }

// It's none if the gap isn't known.
pub fn Flight.of(tried: TriedCage) -> Flight? {
  Flight {
    aim: tried.cage.openings[try tried.choice].spot(),
    radius: fruit.radius(tried.verdict.berry),
    stoppers: stoppers_of(tried),
    rest: if tried.verdict.passed { resting_place(tried) } else { none },
  }
}

// The beads that are in the berry's way. There are none to show if the gap isn't known.
pub fn stoppers_of(tried: TriedCage) -> List<Bead> {
  aim = tried.cage.openings[tried.choice else return []].aim
  tried.cage.beads.filter(bead => fit.blocks(bead, aim, tried.verdict.berry))
}

// The try is watched from a little to one side, so that the berry is seen to move.
pub fn Flight.camera(self) -> Camera {
  facing = Camera.facing(@aim)
  Camera { round: facing.round - 0.6, up: (facing.up - 0.2).clamp(0.4, 0.9) }
}

// How far the berry is from the middle of the dome when it's stopped, or is halfway through.
fn Flight.meeting_height(self) -> F64 {
  heights = @stoppers.map(bead => {
    center = bead.center.direction()
    radii = @radius + bead.radius_mm() / dome_radius_mm
    center.dot(@aim) + max(0.0, radii * radii - center.cross(@aim).length_squared()).sqrt()
  })

  heights.max() else (1.0 - @radius * @radius).sqrt()
}

pub fn Flight.position(self, time: F64) -> Vec3<F64> {
  meeting = @aim * @meeting_height()
  if time < meets_sugar_at {
    return (@aim * hover_height).mix(meeting, ease(time, lined_up_at, meets_sugar_at))
  }

  rest =
    @rest else return meeting + @aim * (0.12 * bounce(progress(time, meets_sugar_at, falls_at)))

  inside =
    meeting.mix(@aim * (inner_radius - @radius), progress(time, meets_sugar_at, falls_at).powi(2))
  lands_at = falls_at + 0.4

  // It lands partway to its rest, where the dome is high enough for it to hop.
  landing = vec3(rest.x * 0.4, rest.y * 0.4, @radius)
  on_plate = landing.mix(rest, progress(time, lands_at, flight_seconds))
  hop = vec3(0.0, 0.0, 0.15 * bounce(progress(time, lands_at, flight_seconds)))
  inside.mix(on_plate, progress(time, falls_at, lands_at)) + hop
}

// It's 1 while the berry lies in its saucer, and 0 while it's at `position`.
pub fn Flight.in_saucer(self, time: F64) -> F64 {
  if time < lined_up_at { return 1.0 - ease(time, 0.2, lined_up_at) }
  if @rest is not none { 0.0 } else { ease(time, falls_at, flight_seconds) }
}

// Two hops, of which the second is smaller.
fn bounce(share: F64) -> F64 { (share * math.tau).sin().abs() * (1.0 - share) }
