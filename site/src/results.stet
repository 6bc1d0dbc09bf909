// What the panel says when a batch is over.
import browser
import icons { Icon }
import widgets/toasts
import ./batch
import ./calendar
import ./look_back { PastTry }
import ./rules/notebook { cages_in_a_batch }
import ./rules/recipe { Recipe }
import ./rules/verdict { most_points }
import ./saved_notebook
import ./wording

const perfect_total = cages_in_a_batch * most_points

action copy_challenge() {
  skip if running

  link = "{window.location.origin}{window.location.pathname}?batch={batch.number}"
  challenge = "I scored {batch.total} of {perfect_total} at The Widest Gap in Sugar. Try the same cages: {link}"
  if await Clipboard.write(challenge) {
    toasts.show("Your score and a link to these cages are copied.", kind: :success)
  } else {
    toasts.show("This browser wouldn't copy it. The link is {link}", kind: :error, duration: 0s)
  }
}

pub view Results() {
  <hgroup role="status">
    <p>"{calendar.name_of(batch.number)} · {batch.total} of {perfect_total}"</p>
    <h2>{wording.standing(batch.total)}</h2>
  </hgroup>
  <ul class="results">
    for i, verdict in batch.verdicts key i {
      <li>
        <button
          class="plain"
          on.click={look_back.open(PastTry { batch: batch.number, recipe: Recipe.all[i], verdict })}
        >
          <span>{wording.title(Recipe.all[i])}<small>{wording.summary(verdict)}</small></span>
          <strong>"{verdict.points()}"</strong>
          <Icon name={icons.chevron_right}/>
        </button>
      </li>
    }
  </ul>
  <p>"Your best batch scored {saved_notebook.best}."</p>
  <button class="primary" on.click={batch.start_another()}>"Spin another batch"</button>
  <button on.click={copy_challenge()}><Icon name={icons.link}/>"Challenge a friend"</button>
}
