// Where a berry that passed comes to rest, and the view that a tried cage first settles on. The two
// go together, so that the berry doesn't seem lodged in a gap. Lengths are in dome radii.
import math { tau }
import vectors { Vec3, vec3 }
import ../rules/survey { Opening }
import ../rules/tried { TriedCage }
import ./camera { Camera, Lens, dome_size }
import ./fruit
import ./gaps { Ring }

// No sugar comes this near the middle of the dome.
pub const inner_radius = 0.95

// The room that's wanted between the berry and a ring, which is 3 mm.
const margin = 0.05

const headings = 24
const distances = 6

// `place` is the middle of the berry.
data Rest { place: Vec3<F64>, camera: Camera }

pub fn resting_place(tried: TriedCage) -> Vec3<F64> { Rest.of(tried).place }

pub fn first_view(tried: TriedCage) -> Camera {
  if tried.verdict.passed {
    Rest.of(tried).camera
  } else {
    Camera.facing(tried.cage.openings[0].spot())
  }
}

fn Rest.of(tried: TriedCage) -> Rest {
  openings = tried.cage.openings
  others = tried.notable(0).filter(i => i != 0).map(i => openings[i])
  radius = fruit.radius(tried.verdict.berry)
  Rest.clear_of(openings[0], others, radius, point => tried.cage.opening_at(point) is not none)
}

// The widest gap's ring matters most, and then the others. After that, a small berry mustn't hide
// behind a strand, and one near the front is best, since at the back it seems to float.
fn Rest.clear_of(
  widest: Opening,
  others: [Opening],
  radius: F64,
  is_open: fn(Vec3<F64>) -> Bool,
) -> Rest {
  facing = Camera.facing(widest.spot())
  lens = facing.lens()
  in_sight = others.filter(other => lens.nearness(other.spot()) >= 0.0)
  place = places_on_plate(radius).min_by(
    place => (
      crowding(lens, widest, place, radius).ordered_bits(),
      in_sight.sum(other => crowding(lens, other, place, radius)).ordered_bits(),
      not (lens.point_at(lens.project(place)) is some(point) and is_open(point)),
      (-lens.project(place).y).ordered_bits(),
    )
  ) else panic("the plate has places")

  // The very biggest berries have no room beside their ring. Looking from a little toward the
  // berry moves the ring the other way.
  lacking = crowding(lens, widest, place, radius)
  if lacking == 0.0 { return Rest { place, camera: facing } }
  aside = (place - lens.eye * lens.nearness(place)).normalize_or_zero()
  Rest { place, camera: Camera.facing(lens.eye + aside * (2.0 * lacking)) }
}

// They go out as far as the berry can roll, but not so far that the rim would hide a small one.
fn places_on_plate(radius: F64) -> List<Vec3<F64>> {
  furthest = min(0.75, ((inner_radius - radius).powi(2) - radius * radius).sqrt())
  List.filled_by(distances * headings, i => {
    distance = furthest * F64(i / headings + 1) / F64(distances)
    heading = tau * F64(i % headings) / F64(headings)
    vec3(heading.cos() * distance, heading.sin() * distance, radius)
  })
}

// How much further from a gap's ring the berry would have to be, in the picture.
fn crowding(lens: Lens, opening: Opening, place: Vec3<F64>, radius: F64) -> F64 {
  ring = Ring.of(opening)
  apart = (lens.project(place) - lens.project(ring.center)).length() / dome_size
  max(0.0, ring.radius + radius + margin - apart)
}
