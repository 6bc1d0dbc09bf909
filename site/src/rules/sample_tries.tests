// Tries and notebooks for the tests to start from.
import ./cage { Berry, Cage }
import ./notebook { Batch, BatchNumber, Notebook }
import ./round { Round }
import ./tried { TriedCage }
import ./verdict { Verdict }

// It scores 100. To be looked back at, it needs its real cage's widest width.
pub fn perfect_at(widest: Berry) -> Verdict {
  Verdict { rank: 1, gap: widest, widest, berry: widest, passed: true }
}

pub const perfect = perfect_at(200)

// Its berry stuck in the widest gap, so it scores 30.
pub const stuck = Verdict { rank: 1, gap: 200, widest: 200, berry: 210, passed: false }

// Its berry stuck in the wrong gap, so it scores nothing.
pub const miss = Verdict { rank: 2, gap: 100, widest: 200, berry: 150, passed: false }

// Batches `first` to `last` were played in that order, each with the same tries.
pub fn notebook_of(first: BatchNumber, last: BatchNumber, tries: [Verdict]) -> Notebook {
  var notebook = Notebook()
  for number in first..=last { notebook.record(Batch(number, tries)) }

  notebook
}

// Its berry has just left the saucer.
pub fn tried_round(cage: Cage, opening: Int, berry: Berry) -> Round {
  var round = Round(cage)
  round.start_turn()
  round.end_turn()
  round.choose(opening)
  round.size_berry(berry)
  round.try_berry()
  round
}

pub fn tried_cage(cage: Cage, opening: Int, berry: Berry) -> TriedCage {
  TriedCage.of(tried_round(cage, opening, berry)) else panic("the berry was tried")
}
