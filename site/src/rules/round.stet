// One cage, from its first turn to its verdict. A step that comes at the wrong stage does nothing.
import ./cage { Berry, Cage }
import ./fit
import ./lesson { lessons_of }
import ./overlap { an_overlap_blocks, overlaps_at }
import ./sugar { Aim }
import ./verdict { ChosenGap, Verdict }

const first_berry = 150

pub type Stage = ready | turning | choosing | trying | judged

pub type Round {
  pub readonly cage: Frozen<Cage>,
  pub readonly stage: Stage = :ready,
  pub readonly choice: Int? = none,
  pub readonly berry: Berry = first_berry,
  pub readonly verdict: Verdict? = none,
}
  claim if @choice is some(opening) { 0 <= opening < @cage.openings.size }
  claim if @stage is :ready | :turning { @choice is none }
  claim (@verdict is not none) == (@stage is :trying | :judged)
  // The verdict is about this cage, this opening and this berry.
  claim if @verdict is some(verdict) {
    @choice is some(opening)
      and verdict.berry == @berry
      and verdict.gap == @cage.openings[opening].width
      and verdict.widest == @cage.openings[0].width
      and verdict.rank == @cage.rank(opening)
      and verdict.passed == fit.passes(@cage.beads, @cage.openings[opening].aim, @berry)
      and verdict.chosen is some(chosen)
      and chosen.aim == @cage.openings[opening].aim
      and chosen.lessons == lessons_of(@cage.openings[opening], @cage.openings[0])
  }

pub fn Round.new(take cage: Cage) -> Round { Round { cage: Frozen.of(cage) } }

pub fn Round.start_turn(edit self) {
  if @stage == :ready { @stage = :turning }
}

pub fn Round.end_turn(edit self) {
  if @stage == :turning { @stage = :choosing }
}

pub fn Round.choose(edit self, opening: Int) {
  require 0 <= opening < @cage.openings.size
  claim if old @stage == :choosing {
    @choice == opening and @berry == old @berry
  } else {
    identical(self, old self)
  }

  if @stage == :choosing { @choice = opening }
}

pub fn Round.size_berry(edit self, berry: Berry) {
  claim if old @stage == :choosing {
    @berry == berry and @choice == old @choice
  } else {
    identical(self, old self)
  }

  if @stage == :choosing { @berry = berry }
}

pub fn Round.try_berry(edit self) {
  // There's one try to a cage.
  claim if old @verdict is not none { identical(self, old self) }
  claim if old @stage == :choosing and @choice is not none { @verdict is not none }

  // What's tried is the player's own gap and berry.
  claim @choice == old @choice and @berry == old @berry

  if @stage != :choosing { return }
  chosen = @choice else return
  opening = @cage.openings[chosen]
  passed = fit.passes(@cage.beads, opening.aim, @berry)
  @verdict = Verdict {
    rank: @cage.rank(chosen),
    gap: opening.width,
    widest: @cage.widest(),
    berry: @berry,
    passed,
    chosen: ChosenGap { aim: opening.aim, lessons: lessons_of(opening, @cage.openings[0]) },
  }

  @stage = :trying
}

pub fn Round.end_try(edit self) {
  if @stage == :trying { @stage = :judged }
}

// A berry that has passed overlapped no bead of any strand, at any point of its way.
pub proof fn a_berry_that_overlaps_never_passes(round: Round, step: Int, steps: Int) {
  claim if round.verdict is some(verdict) and verdict.passed and round.choice is some(opening) {
    every strand in round.cage.strands {
      every bead in strand.beads {
        not overlaps_at(bead, round.cage.openings[opening].aim, round.berry, step, steps)
      }
    }
  }

  if round.choice is some(opening) {
    aim = round.cage.openings[opening].aim
    prove every bead in round.cage.beads {
      if overlaps_at(bead, aim, round.berry, step, steps) { fit.blocks(bead, aim, round.berry) }
    } by {
      an_overlap_blocks(bead, aim, round.berry, step, steps)
    }
  }
}

// A berry scores 100 only if it has passed, and one a tenth wider would pass nowhere on the dome.
pub proof fn only_the_biggest_berry_scores_in_full(round: Round, aim: Aim) {
  claim if round.verdict is some(verdict) and verdict.points() == 100 and aim.z > 0 {
    verdict.passed and not fit.passes(round.cage.beads, aim, round.berry + 1)
  }
}
