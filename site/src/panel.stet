// The words and controls beside the cage, for each stage of a round.
import icons { Icon }
import ./batch
import ./calendar
import ./game
import ./look_back
import ./outcome { Outcome, PastOutcome }
import ./picture/fruit
import ./picture/turntable
import ./progress { Progress }
import ./results { Results }
import ./rules/cage { Berry, largest_berry, smallest_berry }
import ./rules/notebook { BatchNumber }
import ./rules/recipe { Recipe }
import ./rules/round { Round }
import ./rules/tried { TriedCage }
import ./wording { millimeters }

pub view Panel() {
  <section class="panel" tabindex="-1">
    if look_back.opened is some(past) {
      <LookingBack key="{past.batch} {past.recipe.name}" past={past}/>
    } else {
      <Progress/>
      if batch.recipe is some(recipe) {
        <Heading number={batch.number} recipe={recipe}/>
        <Controls recipe={recipe}/>
      } else {
        <Results/>
      }
    }
  </section>
}

view Heading(number: BatchNumber, recipe: Recipe) {
  <hgroup>
    <p>"{calendar.name_of(number)} · Cage {Int(recipe) + 1} of {Recipe.all.size}"</p>
    <h2>{wording.title(recipe)}</h2>
  </hgroup>
}

// The way back is at the top, where a second click can't land on a button that tries a berry.
view LookingBack(past: look_back.PastTry) {
  <div class="looking-back">
    <p>"Looking back"</p>
    <button class="primary" autofocus on.click={look_back.close()}>"Back to the game"</button>
  </div>
  <Heading number={past.batch} recipe={past.recipe}/>
  <PastOutcome verdict={past.verdict} subject={look_back.subject}/>
}

view Controls(recipe: Recipe) {
  if game.current is some(round) {
    match round.stage {
      :ready => <Ready recipe={recipe}/>
      :turning => <Turning/>
      :choosing => <Choosing round={round}/>
      :trying => <p class="lead" role="status">"Gently does it…"</p>
      :judged => if TriedCage.of(round) is some(tried) { <Outcome tried={tried}/> }
    }
  } else {
    <p class="lead" role="status">"The cook is melting the sugar…"</p>
  }
}

view Ready(recipe: Recipe) {
  <p class="lead">{wording.introduction(recipe)}</p>
  <p>
    "You'll see the cage turn once from the side. Then you choose a gap from above, and size a berry to try."
  </p>
  <button class="primary" autofocus on.click={game.start_turn()}>"Turn the cage"</button>
}

view Turning() {
  <p class="lead" role="status">"Watch closely."</p>
  <progress aria-label="The turn" value={game.shown.seconds / turntable.turn_seconds}></progress>
  <button on.click={game.end_turn()}>"I've seen enough"</button>
}

view Choosing(round: Round) {
  <p class="lead" role="status">
    if round.choice is none { "Pick the widest gap." } else { "Now size a berry for it." }
  </p>
  <p>"Tap a gap to choose it, and drag to spin the plate. The berry in the saucer is to scale."</p>
  <BerrySizer berry={round.berry}/>
  <button class="primary" disabled={round.choice is none} on.click={batch.try_berry()}>
    "Try the berry"
  </button>
}

view BerrySizer(berry: Berry) {
  <div class="sizer">
    <p>
      <span class="berry-size">{millimeters(berry)}</span> <span>{fruit.kind(berry).name}</span>
    </p>
    <button class="icon" aria-label="Smaller berry" on.click={game.grow_berry(-1)}>
      <Icon name={icons.minus}/>
    </button>
    <input
      type="range"
      aria-label="Berry size"
      aria-valuetext={millimeters(berry)}
      min={smallest_berry}
      max={largest_berry}
      value={berry}
      on.input={game.size_berry(value)}
      on.keydown={if event.key.starts_with("Arrow") { event.stop_propagation() }}
    />
    <button class="icon" aria-label="Bigger berry" on.click={game.grow_berry(1)}>
      <Icon name={icons.plus}/>
    </button>
  </div>
}
