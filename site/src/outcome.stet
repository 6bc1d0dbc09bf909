// What the panel says once a berry has been tried.
import ./batch
import ./picture/scene { Subject }
import ./ranking { Ranking }
import ./rules/lesson { Lesson }
import ./rules/tried { TriedCage }
import ./rules/verdict { Verdict, eye_points, most_berry_points }
import ./wording

pub view Outcome(tried: TriedCage) {
  <Words verdict={tried.verdict} lessons={tried.lessons()}/>
  <Ranking tried={tried}/>
  if batch.verdicts.last() is some(first_try) {
    <Points verdict={first_try}/>
    if not first_try.could_be(tried.verdict) {
      <p role="status">
        "You'd already tried this cage in another tab, so the points are for that try."
      </p>
    }
  }
  <button class="primary" on.click={batch.next_cage()}>
    if batch.recipe == :nest { "See your results" } else { "Next cage" }
  </button>
}

pub view PastOutcome(verdict: Verdict, subject: Subject) {
  match subject {
    :judged(tried) => {
      <Words verdict={verdict} lessons={tried.lessons()}/>
      if tried.choice is none { <p role="status">"Which gap you chose wasn't recorded."</p> }
      <Ranking tried={tried}/>
      <Points verdict={verdict}/>
    }
    :changed_cage => {
      <Words verdict={verdict} lessons={[]}/>
      <p role="status">"This cage has changed since you tried it."</p>
      <p>"Its widest gap admitted {wording.millimeters(verdict.widest)}."</p>
      <Points verdict={verdict}/>
    }
    else => <p class="lead" role="status">"The cook is making it again…"</p>
  }
}

view Words(verdict: Verdict, lessons: List<Lesson>) {
  <div class="verdict" role="status">
    <p class="lead" class.good={verdict.passed} class.bad={not verdict.passed}>
      {wording.headline(verdict)}
    </p>
    <p>{wording.account(verdict)}</p>
    for lesson in lessons { <p class="lesson">{wording.advice(lesson)}</p> }
  </div>
}

view Points(verdict: Verdict) {
  <dl class="points">
    <div>
      <dt>"For the gap"</dt><dd>"{verdict.points_for_eye()}" <small>" of {eye_points}"</small></dd>
    </div>
    <div>
      <dt>"For the berry"</dt>
      <dd>"{verdict.points_for_berry()}" <small>" of {most_berry_points}"</small></dd>
    </div>
  </dl>
}
