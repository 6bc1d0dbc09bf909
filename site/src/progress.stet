// A little dome for each cage of the batch, with what it scored, and the total so far.
import ./batch
import ./rules/recipe { Recipe }
import ./rules/verdict { Verdict }
import ./wording

pub view Progress() {
  <div class="progress">
    <ol class="domes" aria-label="The batch's cages">
      for i, recipe in Recipe.all key i {
        verdict: read Verdict? = batch.verdicts.get(i)
        <li
          data-tip={wording.title(recipe)}
          aria-current={if batch.recipe == recipe { "step" }}
          class.done={verdict is not none}
        >
          if verdict is some(scored) { "{scored.points()}" }
        </li>
      }
    </ol>
    <p>
      <strong>"{batch.total}"</strong> if batch.total == 1 { " point" } else { " points" }
    </p>
  </div>
}
