import ./lesson { Lesson }
import ./sugar { Aim }
import ./verdict { ChosenGap }

fn tried(rank: Int, gap: Int, widest: Int, berry: Int, lessons: List<Lesson>?) -> Verdict {
  chosen = lessons.map(given => ChosenGap { aim: Aim { x: 0, y: 0, z: 1 }, lessons: given })
  Verdict { rank, gap, widest, berry, passed: berry <= gap, chosen }
}

test "each try counts under its own style, and once in all" {
  stuck = tried(2, 229, 266, 240, some([:rim, :sprawl]))
  unrecorded = tried(3, 189, 217, 180, none)
  perfect = tried(1, 262, 262, 262, some([]))
  roomy = tried(2, 237, 262, 233, some([:rim]))
  batches = [
    Batch { number: 1, verdicts: [stuck, unrecorded, roomy] },
    Batch { number: 2, verdicts: [perfect] },
  ]
  expect Recipe.all.map(recipe => tries_at(recipe, batches))
    == [[stuck, perfect], [unrecorded], [roomy], [], []]

  // The points are 0, 39, 49 and 100, and the room to spare is 0.9, 0.4 and 0 mm.
  all = Habits.of(all_tries(batches))
  expect all == Habits {
    tried: 4,
    found: 1,
    stuck: 1,
    points: 188,
    spare: 13,
    rim_lessons: 2,
    sprawl_lessons: 1,
  }

  expect all.mean_points() == 47 and all.mean_spare() == 4
}

test "the widest gap counts as found even if its berry stuck, and leaves no room to average" {
  habits = Habits.of([tried(1, 200, 200, 201, some([]))])
  expect (habits.found, habits.stuck) == (1, 1)
  expect habits.mean_points() == 30 and habits.mean_spare() is none
}

expect mean(26, 4) == 7 and mean(25, 4) == 6 and mean(1, 2) == 1 and mean(0, 0) is none
