// One throw of the cook's spoon, and the strand that it leaves on the bowl. Angles are in radians.
import math { pi, tau }
import vectors { Vec3, vec3 }
import ./sugar { Bead, Strand, dome_radius_mm }

// Beads this thick and this close together overlap, so nothing leaks through a strand.
const thinnest_mm = 0.45
const bead_spacing_mm = 0.7
const rim_radius_mm = 1.4

// A plain flick goes straight over the top, along `heading`. `offset` shifts it to one side, and
// `lean` tips it over like a basket's handle. `curl` is the size of the loops that the wrist adds.
pub data Flick {
  heading: F64,
  offset: F64 = 0.0,
  lean: F64 = 0.0,
  wobble: F64 = 0.0,
  curl: F64 = 0.0,
  phase: F64 = 0.0,
  swell_mm: F64 = 0.0,
  drips: List<F64> = [],
}

pub fn Flick.strand(self) -> Strand {
  start = (-@offset.tan() * @lean.tan()).clamp(-1.0, 1.0).asin()
  end = pi - start
  trace_strand(
    progress => @path(start + (end - start) * progress, progress),
    progress => @radius_mm(progress),
  )
}

// The thick ring that the cage stands on.
pub fn rim() -> Strand {
  trace_strand(
    progress => vec3((progress * tau).cos(), (progress * tau).sin(), 0.0),
    _ => rim_radius_mm,
  )
}

fn Flick.path(self, angle: F64, progress: F64) -> Vec3<F64> {
  forward = vec3(@heading.cos(), @heading.sin(), 0.0)
  side = vec3(-forward.y * @lean.cos(), forward.x * @lean.cos(), @lean.sin())
  over = forward.cross(side)

  // The flourishes die away at both ends, so that every strand is anchored in the rim.
  freedom = (3.0 * (progress * pi).sin()).tanh()
  wrist = angle * 9.0 + @phase
  sway = (angle * 2.3 + @phase).sin() + 0.35 * (angle * 5.9 - @phase).sin()
  along = angle + freedom * @curl * wrist.sin()
  across = @offset + freedom * (@curl * wrist.cos() + @wobble * sway)

  point = (forward * along.cos() + over * along.sin()) * across.cos() + side * across.sin()
  vec3(point.x, point.y, max(point.z, 0.0)).normalize_or_zero()
}

fn Flick.radius_mm(self, progress: F64) -> F64 {
  swell = @swell_mm * (1.0 + (progress * 8.0 + @phase).sin()) / 2.0
  drip = @drips.sum(place => 0.6 * (-((progress - place) * 90.0).powi(2)).exp())
  thinnest_mm + swell + drip
}

// Lays closely spaced beads along a path, as its progress goes from 0 to 1.
pub fn trace_strand(path: fn(F64) -> Vec3<F64>, radius_mm: fn(F64) -> F64) -> Strand {
  var beads = List<Bead>(), progress = 0.0, step = 0.01
  while progress < 1.0 {
    here = path(progress)
    beads.push(Bead(here, radius_mm(progress)))

    // A path's speed varies, so try a slightly longer step each time, and shorten it until it fits.
    step *= 1.03
    while (path(progress + step) - here).length() * dome_radius_mm > bead_spacing_mm { step *= 0.9 }
    progress += step
  }

  beads.push(Bead(path(1.0), radius_mm(1.0)))
  Strand { beads }
}
