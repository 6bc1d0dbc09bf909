// The batch that one tab is playing. The tab keeps its own copy of it, since the saved one may be
// pushed out of a full notebook or cleared, and may then be started afresh in another tab.
//
// The copy is only ever replaced whole, by the saved batch. `keep_up` does that whenever the two
// agree. If they don't, the player keeps their score until their next move, which `settle`s it.
import ./notebook { Batch, cages_in_a_batch }
import ./verdict { Verdict }

// The copy has a try at every cage that has been cleared away, and may have more from another tab.
pub type BatchInPlay { pub readonly own: Batch, pub readonly cages_cleared: Int }
  claim 0 <= @cages_cleared <= @own.verdicts.size

// It starts at its next untried cage.
pub fn BatchInPlay.new(saved: Batch) -> BatchInPlay {
  BatchInPlay { own: saved, cages_cleared: saved.verdicts.size }
}

pub fn BatchInPlay.keep_up(edit self, saved: Batch) {
  if saved.verdicts.starts_with(@own.verdicts) { @own = saved }
}

// The saved batch wins if it has a try at the cage in play, since that's the try that counts.
pub fn BatchInPlay.settle(edit self, saved: Batch) {
  if saved.verdicts.size > @cages_cleared { @own = saved }
}

// What there is to save, once a berry has been tried at the cage in play.
pub fn BatchInPlay.with_try(self, verdict: Verdict) -> Batch {
  require @cages_cleared < cages_in_a_batch

  // A first try is added, and undoes a removal. A repeat does neither.
  claim if @own.verdicts.size == @cages_cleared {
    result.number == @own.number
      and result.verdicts == @own.verdicts + [verdict]
      and not result.is_removed
  } else {
    result == @own
  }

  is_repeat = @own.verdicts.size > @cages_cleared
  if is_repeat { @own } else { Batch(@own.number, @own.verdicts + [verdict]) }
}

pub fn BatchInPlay.next_cage(edit self, saved: Batch) {
  @cages_cleared = @own.verdicts.size

  // Another tab may have tried that cage too, and more after it.
  @settle(saved)
  @cages_cleared = @own.verdicts.size
}
