// A cage with the try that was made at it, which is all that a verdict shows.
import ./cage { Cage }
import ./lesson { Lesson, lessons_of }
import ./round { Round }
import ./verdict { Verdict }

// `choice` is the player's gap, if it's known.
pub type TriedCage {
  pub readonly cage: Frozen<Cage>,
  pub readonly verdict: Verdict,
  pub readonly choice: Int?,
}
  claim @verdict.widest == @cage.openings[0].width
  claim if @choice is some(opening) {
    0 <= opening < @cage.openings.size
      and @verdict.gap == @cage.openings[opening].width
      and @verdict.rank == @cage.rank(opening)
  }

// It's none until the berry has been tried.
pub fn TriedCage.of(round: Round) -> TriedCage? {
  TriedCage { cage: round.cage, verdict: try round.verdict, choice: round.choice }
}

// Finds a saved try's gap in the cage as it's made today. It's none if the cage has changed.
pub fn TriedCage.recall(cage: Frozen<Cage>, verdict: Verdict) -> TriedCage? {
  claim if verdict.widest != cage.widest() { result is none }
  claim if result is some(tried) { identical(tried.cage, cage) and tried.verdict == verdict }

  // If the gap was recorded, it's marked, and it's the one where the berry was aimed.
  claim if result is some(tried) and verdict.chosen is some(chosen) {
    tried.choice is not none and tried.choice == cage.opening_at(chosen.aim.direction())
  }

  claim if verdict.widest == cage.widest() and verdict.chosen is some(chosen) {
    (result is not none)
      == (cage.opening_at(chosen.aim.direction()) is some(opening)
        and has_figures_of(cage, opening, verdict))
  }

  // If it wasn't, a gap is marked just when no other has the saved rank and width.
  claim if verdict.widest == cage.widest() and verdict.chosen is none {
    result is some(tried) and every opening in 0..cage.openings.size {
      (tried.choice == opening) == every other in 0..cage.openings.size {
        has_figures_of(cage, other, verdict) == (other == opening)
      }
    }
  }

  if verdict.widest != cage.widest() { return none }
  if verdict.chosen is some(chosen) {
    opening = try cage.opening_at(chosen.aim.direction())
    if not has_figures_of(cage, opening, verdict) { return none }
    return TriedCage { cage, verdict, choice: opening }
  }

  var choice: Int? = none
  for opening in 0..cage.openings.size {
    invariant if choice is some(found) { 0 <= found < opening }
    invariant every earlier in 0..opening {
      has_figures_of(cage, earlier, verdict) == (choice == earlier)
    }

    if not has_figures_of(cage, opening, verdict) { continue }
    if choice is not none { return TriedCage { cage, verdict, choice: none } }
    choice = opening
  }

  TriedCage { cage, verdict, choice }
}

fn has_figures_of(cage: Frozen<Cage>, opening: Int, verdict: Verdict) -> Bool {
  require 0 <= opening < cage.openings.size

  cage.openings[opening].width == verdict.gap and cage.rank(opening) == verdict.rank
}

// A try always comes back with its own gap. Had it been saved without that, it comes back with its
// own or with none, and never with another.
pub proof fn only_the_players_gap_is_marked(round: Round) {
  claim if round.verdict is some(verdict) {
    if TriedCage.recall(round.cage, verdict) returns recalled {
      recalled is some(tried) and tried.choice == round.choice
    }
  }

  claim if round.verdict is some(verdict) {
    if TriedCage.recall(round.cage, Verdict { ..verdict, chosen: none }) returns recalled {
      recalled is some(tried) and (tried.choice is none or tried.choice == round.choice)
    }
  }
}

pub fn TriedCage.lessons(self) -> List<Lesson> {
  opening = @choice else return []
  lessons_of(@cage.openings[opening], @cage.openings[0])
}

// They're those that rank in the first three, the player's own, and the one that's being inspected.
pub fn TriedCage.notable(self, inspected: Int) -> List<Int> {
  List
    .filled_by(@cage.openings.size, i => i)
    .filter(i => @cage.rank(i) <= 3 or i == @choice or i == inspected)
}
