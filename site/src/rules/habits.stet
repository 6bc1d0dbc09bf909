// What the tries in the notebook add up to.
import ./notebook { Batch }
import ./recipe { Recipe }
import ./verdict { Verdict }

// `spare` is in tenths of a millimeter, and is only of the berries that passed.
pub data Habits {
  tried: Int,
  found: Int,
  stuck: Int,
  points: Int,
  spare: Int,
  rim_lessons: Int,
  sprawl_lessons: Int,
}

pub fn Habits.of(tries: [Verdict]) -> Habits {
  claim result.tried == tries.size

  // Every berry either stuck or counts toward the room to spare.
  claim result.stuck + tries.count(verdict => verdict.passed) == result.tried

  // A try whose gap wasn't recorded is in neither count of lessons.
  claim max(result.rim_lessons, result.sprawl_lessons)
    <= tries.count(verdict => verdict.chosen is not none)

  Habits {
    tried: tries.size,
    found: tries.count(verdict => verdict.rank == 1),
    stuck: tries.count(verdict => not verdict.passed),
    points: tries.sum(verdict => verdict.points()),
    spare: tries.sum(verdict => if verdict.passed { verdict.gap - verdict.berry } else { 0 }),
    rim_lessons: tries.count(verdict => verdict.chosen?.lessons.has(:rim) == true),
    sprawl_lessons: tries.count(verdict => verdict.chosen?.lessons.has(:sprawl) == true),
  }
}

pub fn Habits.mean_points(self) -> Int? { mean(@points, @tried) }

pub fn Habits.mean_spare(self) -> Int? { mean(@spare, @tried - @stuck) }

// It's rounded to the nearest whole number, with halves going up.
fn mean(sum: Int, count: Int) -> Int? {
  require sum >= 0, count >= 0
  claim (result is none) == (count == 0)
  claim if result is some(rounded) { -count < 2 * (rounded * count - sum) <= count }

  if count == 0 { none } else { (2 * sum + count) / (2 * count) }
}

pub fn all_tries(batches: [Batch]) -> List<Verdict> {
  claim result.size == batches.sum(batch => batch.verdicts.size)
  claim every verdict: Verdict { times(result, verdict) == times_listed(batches, verdict) }

  batches.flat_map(batch => batch.verdicts)
}

pub fn tries_at(recipe: Recipe, batches: [Batch]) -> List<Verdict> {
  claim result.size == batches.count(batch => batch.verdicts.size > Int(recipe))

  batches.filter_map(batch => batch.verdicts.get(Int(recipe)))
}

// No try is in two styles, or in none.
pub proof fn the_styles_share_out_the_tries(batches: [Batch], verdict: Verdict) {
  claim Recipe.all.sum(recipe => times(tries_at(recipe, batches), verdict))
    == times_listed(batches, verdict)

  last = batches.last() else return
  earlier = batches[..batches.size - 1]
  the_styles_share_out_the_tries(earlier, verdict)
  prove batches == earlier + [last]
  prove every recipe: Recipe {
    times(tries_at(recipe, batches), verdict)
      == times(tries_at(recipe, earlier), verdict) + once_if_at(last, recipe, verdict)
  }

  prove times(last.verdicts, verdict) == Recipe.all.sum(recipe => once_if_at(last, recipe, verdict))
}

spec fn times(tries: [Verdict], verdict: Verdict) -> Int { tries.count(tried => tried == verdict) }

spec fn times_listed(batches: [Batch], verdict: Verdict) -> Int {
  batches.sum(batch => times(batch.verdicts, verdict))
}

spec fn once_if_at(batch: Batch, recipe: Recipe, verdict: Verdict) -> Int {
  if batch.verdicts.get(Int(recipe)) == verdict { 1 } else { 0 }
}
