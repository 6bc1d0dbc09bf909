import random
import ./flick
import ./patches { Patches }
import ./recipe { Recipe }
import ./samples { lantern }
import ./sugar { all_beads }
import ./survey

test "a lantern stops a berry everywhere only if its hole does" {
  // The hole is 120 × cos 73° = 35.08 mm across, less 1 mm of sugar.
  beads = all_beads(lantern(73.0))
  expect passes_nowhere(beads, 341) and not passes_nowhere(beads, 340)
}

test "a bare rim stops no berry, and nor does no sugar at all" {
  expect not passes_nowhere(flick.rim().beads, 400) and not passes_nowhere([], 400)
}

// These haven't been past the cook, who would have melted down any on which the two disagree.
test "it agrees with the survey to the tenth" {
  set_time_limit(120s)
  var rng = random.new(each(0..6))
  beads = all_beads(each(Recipe.all).spin(edit rng))
  widest = survey.openings(beads, Patches(beads))[0].width
  expect passes_nowhere(beads, widest + 1) and not passes_nowhere(beads, widest)
}
