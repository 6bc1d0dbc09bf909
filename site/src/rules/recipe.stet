// The cook's five ways of spinning a cage.
import math { pi, tau }
import random { Rng }
import ./flick { Flick }
import ./sugar { Strand }

// The cook sweeps across the bowl with a row of `flicks`, turns it by `twist`, and sweeps again. A
// row shifts sideways by `spread` and leans over by `lean`, and `scatter` is how carelessly it's
// aimed.
pub table Recipe | sweeps: Int | flicks: Int | twist: F64 | spread: F64 | lean: F64 | scatter: F64
    | curl: F64 {
  trellis | 2 | 9 | 1.5  | 1.05 | 0.15 | 0.1  | 0.0
  fan     | 2 | 9 | 0.55 | 0.35 | 1.0  | 0.08 | 0.0
  crown   | 5 | 4 | 0.63 | 0.95 | 0.0  | 0.15 | 0.0
  curls   | 3 | 5 | 1.05 | 0.65 | 0.6  | 0.15 | 0.17
  nest    | 5 | 5 | 0.63 | 0.65 | 0.62 | 0.3  | 0.0
}

pub fn Recipe.spin(self, edit rng: Rng) -> List<Strand> {
  var strands: List<Strand> = [flick.rim()]
  first_heading = rng.float() * tau
  for sweep in 0..@sweeps {
    for index in 0..@flicks {
      place = (F64(index) + 0.5 + jitter(edit rng, 0.4)) / F64(@flicks) * 2.0 - 1.0
      strands.push(@throw(edit rng, first_heading + F64(sweep) * @twist, place).strand())
    }
  }

  strands
}

// `place` is where the flick comes in its row, from -1 to 1.
fn Recipe.throw(self, edit rng: Rng, heading: F64, place: F64) -> Flick {
  Flick {
    heading: heading + jitter(edit rng, @scatter),
    offset: place * @spread,
    lean: -place * @lean,
    wobble: 0.02 + rng.float() * 0.05,
    curl: @curl * (1.0 + jitter(edit rng, 0.2)),
    phase: jitter(edit rng, pi),
    swell_mm: 0.05 + rng.float() * 0.4,
    drips: List.filled_by(rng.below(3), _ => rng.float()),
  }
}

fn jitter(edit rng: Rng, size: F64) -> F64 { (rng.float() * 2.0 - 1.0) * size }
