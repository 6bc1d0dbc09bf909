// Cages that are simple enough to work out by hand.
import vectors { Vec3, vec3 }
import ./flick { Flick }
import ./sugar { Strand }

// A direction, by its degrees round the dome and up from the rim.
pub fn place(round: F64, up: F64) -> Vec3<F64> {
  level = up.to_radians().cos()
  vec3(round.to_radians().cos() * level, round.to_radians().sin() * level, up.to_radians().sin())
}

// A strand 0.9 mm thick that goes straight over the top.
pub fn arch(degrees: F64) -> Strand { Flick { heading: degrees.to_radians() }.strand() }

// A level ring, 1 mm thick, this many degrees up from the rim.
pub fn hoop(up: F64) -> Strand {
  flick.trace_strand(progress => place(progress * 360.0, up), _ => 0.5)
}

// A strand 1 mm thick that climbs straight from the rim, and stops this many degrees up.
pub fn post(round: F64, up: F64) -> Strand {
  flick.trace_strand(progress => place(round, progress * up), _ => 0.5)
}

// There's a round hole at the top, and twelve equal panes round it that each admit about 29 mm.
pub fn lantern(hoop_up: F64) -> List<Strand> {
  var strands: List<Strand> = [flick.rim(), hoop(hoop_up)]
  for round in 0..360 by 30 { strands.push(post(F64(round), hoop_up)) }

  strands
}
