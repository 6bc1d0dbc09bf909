// A little dome for each cage of the batch, with what it scored, and the total so far.
import ./batch
import ./calendar
import ./look_back { PastTry }
import ./rules/recipe { Recipe }
import ./wording

pub view Progress() {
  <div class="progress">
    <ol class="domes" aria-label="The batch's cages">
      for i, recipe in Recipe.all key i {
        <li
          aria-current={if batch.recipe == recipe { "step" }}
          data-tip={if i >= batch.verdicts.size { wording.title(recipe) }}
        >
          if batch.verdicts.get(i) is some(verdict) {
            <LittleDome
              past={PastTry { batch: batch.number, recipe, verdict }}
              on.open={look_back.open(value)}
            />
          }
        </li>
      }
    </ol>
    <p>
      <strong>"{batch.total}"</strong> if batch.total == 1 { " point" } else { " points" }
    </p>
  </div>
}

pub view LittleDome(past: PastTry, on.open: PastTry) {
  live title = wording.title(past.recipe)
  live points = past.verdict.points()

  <button
    class="plain"
    aria-label="{@title}, {calendar.name_of(past.batch)}, {@points.with_noun("point", "points")}"
    data-tip={@title}
    on.click={on.open(past)}
  >
    "{@points}"
  </button>
}
