import ./sample_tries { tried_round }
import ./samples { lantern }

// Opening 0 is the hole at the top, which admits 34.0 mm.
fn fair_cage() -> Cage { Cage.offer(lantern(73.0)) else panic("it's a fair cage") }

test "a berry passes the opening that was chosen only if it fits that one" {
  cage = fair_cage()
  chosen = ChosenGap { aim: cage.openings[0].aim, lessons: [] }
  expect tried_round(cage, 0, 340).verdict
    == Verdict { rank: 1, gap: 340, widest: 340, berry: 340, passed: true, chosen }
  expect tried_round(cage, 0, 341).verdict?.passed == false
  expect tried_round(cage, 5, 330).verdict is some(verdict)
    and not verdict.passed
    and verdict.rank == 2
}

test "nothing can be chosen until the cage has turned, or tried until a gap is chosen" {
  var round = Round(fair_cage())
  round.choose(0)
  round.end_turn()
  expect round.stage == :ready
  round.start_turn()
  round.choose(0)
  round.end_turn()
  round.try_berry()
  expect round.stage == :choosing and round.choice is none and round.verdict is none
}

test "a berry that stuck can't be shrunk and tried again" {
  var round = tried_round(fair_cage(), 0, 350)
  if each(false, true) { round.end_try() }
  round.start_turn()
  round.end_turn()
  round.size_berry(300)
  round.choose(1)
  round.try_berry()
  expect round.berry == 350 and round.choice == 0 and round.verdict?.passed == false
}
