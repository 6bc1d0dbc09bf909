// A cage with the try that was made at it, which is all that a verdict shows.
import ./cage { Cage }
import ./lesson { Lesson, lessons_of }
import ./round { Round }
import ./verdict { Verdict }

// `choice` is the player's gap, if it's known.
pub type TriedCage {
  pub readonly cage: Frozen<Cage>,
  pub readonly verdict: Verdict,
  pub readonly choice: Int?,
}
  claim @verdict.widest == @cage.openings[0].width
  claim if @choice is some(opening) {
    0 <= opening < @cage.openings.size
      and @verdict.gap == @cage.openings[opening].width
      and @verdict.rank == @cage.rank(opening)
  }

// It's none until the berry has been tried.
pub fn TriedCage.of(round: Round) -> TriedCage? {
  TriedCage { cage: round.cage, verdict: try round.verdict, choice: round.choice }
}

pub fn TriedCage.lessons(self) -> List<Lesson> {
  opening = @choice else return []
  lessons_of(@cage.openings[opening], @cage.openings[0])
}

// They're those that rank in the first three, the player's own, and the one that's being inspected.
pub fn TriedCage.notable(self, inspected: Int) -> List<Int> {
  List
    .filled_by(@cage.openings.size, i => i)
    .filter(i => @cage.rank(i) <= 3 or i == @choice or i == inspected)
}
