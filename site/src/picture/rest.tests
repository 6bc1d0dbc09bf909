import ../rules/cook
import ../rules/recipe { Recipe }
import ../rules/verdict { Verdict }
import ../rules/sugar { Aim }
import ../rules/samples { place }

fn gap(round: Int, up: Int, width: Int) -> Opening {
  Opening {
    patch: 0,
    aim: Aim.toward(place(F64(round), F64(up))),
    width,
    area_mm2: 0.0,
    outline: [],
  }
}

// How far the berry's edge is from a gap's ring, in millimeters, as the camera sees them.
fn room_mm(rest: Rest, berry: Int, opening: Opening) -> F64 {
  ring_mm = F64(opening.width) / 20.0
  between = opening.spot() * (3600.0 - ring_mm * ring_mm).sqrt() - rest.place * 60.0
  between.cross(rest.camera.lens().eye).length() - ring_mm - F64(berry) / 20.0
}

test "any berry lies on the plate, inside the sugar and clear of the widest ring, wherever that is" {
  set_time_limit(120s)
  for up in 3..=90 by 3 {
    for round in [0, 7, 100, 222] {
      for width in 30..=400 by 10 {
        widest = gap(round, up, width)
        for berry in [30, (30 + width) / 2, width] {
          radius = F64(berry) / 1200.0
          rest = Rest.clear_of(widest, [gap(round + 50, 30, width * 9 / 10)], radius, _ => true)
          expect rest.place.z == radius and rest.place.length() + radius < 0.951
          expect room_mm(rest, berry, widest) > 2.0

          // The view is turned only for the very biggest, and never from under the plate.
          expect width > 320 or rest.camera == Camera.facing(widest.spot())
          expect rest.camera.up > 0.0 and rest.camera.lens().nearness(widest.spot()) > 0.9
        }
      }
    }
  }
}

test "a berry keeps clear of the other rings too, whichever side they're on" {
  (widest, other) = (gap(0, 40, 260), gap(15 * each(0..24), each(15, 45, 75), 230))
  rest = Rest.clear_of(widest, [other], 0.2, _ => true)
  expect room_mm(rest, 240, widest) > 2.9
  expect room_mm(rest, 240, other) > 2.9 or rest.camera.lens().nearness(other.spot()) < 0.0
}

test "the middle of even the smallest berry isn't behind the sugar" {
  set_time_limit(120s)
  cage = Frozen.of(cook.make_cage(each(Recipe.all), 4711))
  widest = cage.widest()
  for berry in 30..=150 by 10 {
    verdict = Verdict { rank: 1, gap: widest, widest, berry, passed: true }
    tried = TriedCage.recall(cage, verdict) else panic("it's the same cage")
    (eye, middle) = (first_view(tried).lens().eye, resting_place(tried))
    expect cage.beads.all(bead => {
      between = bead.center.direction() - middle
      between.dot(eye) < 0.0 or between.cross(eye).length() * 60.0 > bead.radius_mm() - 0.4
    })
  }
}
