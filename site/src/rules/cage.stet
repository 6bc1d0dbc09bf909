// A cage that's fit to offer. It knows nothing of how it's turned or seen, and nothing can change
// it once it's made. So an opening is known by its place in `openings` from every side.
import math { pi, tau }
import vectors { Vec3, vec3 }
import ./ceiling
import ./chart
import ./fit { Width }
import ./patches { Patches }
import ./sugar { Aim, Bead, Strand }
import ./survey { Opening, is_in_its_patch, is_measured, share_no_patch }

pub const smallest_berry = 30
pub const largest_berry = 400

// This is just over half of the angle by which a key spins the plate.
const degrees_beside = 4.0

pub type Berry = Int where smallest_berry <= it <= largest_berry

pub type Cage {
  pub readonly strands: List<Strand>,
  pub readonly beads: List<Bead>,
  pub readonly openings: List<Opening>,
  patches: Patches,
}
  claim @beads == @strands.flat_map(strand => strand.beads)
  claim every opening in @openings { is_measured(opening, @beads) }
  claim every opening in @openings { is_in_its_patch(opening, @patches) }
  claim share_no_patch(@openings)
  // The first opening beats every other by at least a tenth, and by at least 1.5 mm.
  claim @openings.size >= 2
  claim every other in 1..@openings.size {
    @openings[0].width * 100 >= @openings[other].width * 110
      and @openings[0].width >= @openings[other].width + 15
  }
  // There's a berry that fills it exactly, so a perfect score is always possible.
  claim smallest_berry <= @openings[0].width <= largest_berry
  // No bigger berry would pass, wherever on the dome it was aimed.
  claim every aim: Aim {
    if aim.z > 0 { not fit.passes(@beads, aim, @openings[0].width + 1) }
  }

pub fn clearly_beats(best: Width, runner_up: Width) -> Bool {
  claim result == (best * 100 >= runner_up * 110 and best >= runner_up + 15)

  best - runner_up >= max(15, runner_up.ceil_div(10))
}

// It's none if the strands leave no clear winner, or one that no berry fills, or one whose
// last tenth is too close to call.
pub fn Cage.offer(take strands: List<Strand>) -> Cage? {
  beads = sugar.all_beads(strands)
  patches = Patches(beads)
  openings = survey.openings(beads, patches)
  if openings.size < 2 or not clearly_beats(openings[0].width, openings[1].width) { return none }
  if Berry.of(openings[0].width) is none { return none }
  if not ceiling.passes_nowhere(beads, openings[0].width + 1) { return none }
  Cage { strands, beads, openings, patches }
}

pub fn Cage.widest(self) -> Berry { @openings[0].width }

// The widest opening has rank 1, and those that admit the same berry share a rank.
pub fn Cage.rank(self, opening: Int) -> Int {
  require 0 <= opening < @openings.size

  1 + count_wider(@openings, @openings[opening].width)
}

fn count_wider(openings: [Opening], width: Width) -> Int {
  openings.count(other => other.width > width)
}

// Only one opening comes first, and of any two, the wider has the better rank.
pub proof fn ranks_follow_widths(cage: Cage, a: Int, b: Int) {
  require 0 <= a < cage.openings.size, 0 <= b < cage.openings.size
  claim (cage.rank(a) == 1) == (a == 0)
  claim (cage.rank(a) < cage.rank(b)) == (cage.openings[a].width > cage.openings[b].width)
}

// The opening in a direction from the middle of the dome. It's none on the sugar.
pub fn Cage.opening_at(self, direction: Vec3<F64>) -> Int? {
  // Every place in an opening's patch picks that opening, and no other place does.
  claim every i, opening in @openings {
    (result == i) == (@patches.at(chart.flatten(direction)) == opening.patch)
  }

  patch = try @patches.at(chart.flatten(direction))
  @openings.find_where(opening => opening.patch == patch)
}

// A berry is never aimed at any gap but the one that was chosen.
pub proof fn an_opening_is_found_at_its_spot(cage: Cage, opening: Int) {
  require 0 <= opening < cage.openings.size
  claim cage.opening_at(cage.openings[opening].spot()) == opening
}

// The openings that are met on the way from the rim to the top, at this angle round the dome. A
// small one could lie between two such ways, so it's also met if the way passes beside its spot.
pub fn Cage.openings_up_from(self, round: F64) -> List<Int> {
  var heights = Map<Int, F64>()
  for degrees in 0..=90 {
    up = F64(degrees).to_radians()
    opening =
      @opening_at(vec3(round.cos() * up.cos(), round.sin() * up.cos(), up.sin())) else continue
    if not heights.has(opening) { heights[opening] = up.sin() }
  }

  for i, opening in @openings {
    spot = opening.spot()
    aside = (spot.y.atan2(spot.x) - round + pi).floor_mod(tau) - pi
    if aside.abs().to_degrees() <= degrees_beside and not heights.has(i) { heights[i] = spot.z }
  }

  heights.map((opening, height) => (height.ordered_bits(), opening)).sorted().map(met => met.1)
}
