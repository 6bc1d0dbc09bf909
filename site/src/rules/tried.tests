import json
import ./cook
import ./sample_tries { tried_cage }

fn first_cage() -> Frozen<Cage> { Frozen.of(cook.make_cage(:trellis, 1)) }

fn verdict_on(cage: Frozen<Cage>, opening: Int) -> Verdict {
  tried_cage(cage.value, opening, 150).verdict
}

test "every gap of a cage is found again from its saved try, even among gaps of the same width" {
  set_time_limit(120s)
  cage = first_cage()
  for opening in 0..cage.openings.size {
    saved = json.decode<Verdict>(json.encode(verdict_on(cage, opening)))
    tried = TriedCage.recall(cage, saved) else panic("the cage is the same")
    expect tried.choice == opening and saved.chosen?.lessons == tried.lessons()
  }
}

test "a try whose gap wasn't recorded is marked only if just one gap has its rank and width" {
  set_time_limit(120s)
  cage = first_cage()
  for (rank, gap, choice) in [(2, 229, some(1)), (3, 220, none), (3, 229, none), (2, 228, none)] {
    saved = Verdict { rank, gap, widest: 266, berry: 200, passed: true }
    tried = TriedCage.recall(cage, saved) else panic("the cage is the same")
    expect tried.choice == choice and tried.lessons().is_empty() == (choice is none)
  }
}

test "a cage has changed if its widest gap has, or the gap that was recorded has" {
  set_time_limit(120s)
  cage = first_cage()
  saved = verdict_on(cage, 1)
  expect TriedCage.recall(cage, Verdict { ..saved, widest: 280 }) is none
  expect TriedCage.recall(cage, Verdict { ..saved, widest: 280, chosen: none }) is none
  expect TriedCage.recall(cage, Verdict { ..saved, chosen: verdict_on(cage, 2).chosen }) is none
}
