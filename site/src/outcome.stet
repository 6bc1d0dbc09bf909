// What the panel says once a berry has been tried.
import ./batch
import ./ranking { Ranking }
import ./rules/round { Round }
import ./rules/verdict { Verdict, eye_points, most_berry_points }
import ./wording

pub view Outcome(round: Round, verdict: Verdict) {
  <div class="verdict" role="status">
    <p class="lead" class.good={verdict.passed} class.bad={not verdict.passed}>
      {wording.headline(verdict)}
    </p>
    <p>{wording.account(verdict)}</p>
    for lesson in verdict.chosen?.lessons else [] { <p class="lesson">{wording.advice(lesson)}</p> }
  </div>
  <Ranking round={round}/>
  if batch.verdicts.last() is some(first_try) {
    <Points verdict={first_try}/>
    if not first_try.could_be(verdict) {
      <p role="status">
        "You'd already tried this cage in another tab, so the points are for that try."
      </p>
    }
  }
  <button class="primary" on.click={batch.next_cage()}>
    if batch.recipe == :nest { "See your results" } else { "Next cage" }
  </button>
}

view Points(verdict: Verdict) {
  <dl class="points">
    <div>
      <dt>"For the gap"</dt><dd>"{verdict.points_for_eye()}" <small>" of {eye_points}"</small></dd>
    </div>
    <div>
      <dt>"For the berry"</dt>
      <dd>"{verdict.points_for_berry()}" <small>" of {most_berry_points}"</small></dd>
    </div>
  </dl>
}
