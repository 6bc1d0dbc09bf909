// The button that opens the notebook, and the habits and batches in it.
import icons { Icon }
import widgets/dialog
import ./batch
import ./game
import ./habits { HabitsTable }
import ./look_back { PastTry }
import ./progress { LittleDome }
import ./rules/notebook { Batch, cages_in_a_batch, total }
import ./rules/recipe { Recipe }

pub view NotebookButton() {
  <button class="ghost" on.click={game.pause(:notebook)}>
    <Icon name={icons.notebook_text}/><span>"Notebook"</span>
  </button>
  if game.cover == :notebook { <Pages batches={batch.landed.listed()}/> }
}

view Pages(batches: List<Batch>) {
  <dialog.Dialog class="notebook" aria-label="Notebook" on.close={game.resume()}>
    <header>
      <h2 tabindex="-1" autofocus>"Notebook"</h2>
      <button class="icon ghost" aria-label="Close the notebook" on.click={game.resume()}>
        <Icon name={icons.x}/>
      </button>
    </header>
    if batches.is_empty() {
      <p>"Nothing tried yet."</p>
    } else {
      <h3>"Habits"</h3>
      <HabitsTable batches={batches}/>
      <h3>"Batches"</h3>
      <ul class="batches">
        for kept in batches key kept.number { <Entry kept={kept}/> }
      </ul>
    }
  </dialog.Dialog>
}

view Entry(kept: Batch) {
  live name = batch.name_of(kept.number)

  fn open(past: PastTry) {
    look_back.open(past)
    game.resume()
  }

  fn carry_on() {
    game.resume()
    batch.carry_on(kept.number)
  }

  <li>
    <h4>{@name}</h4>
    <strong>{total(kept.verdicts).with_noun("point", "points")}</strong>
    <ol class="domes">
      for i, verdict in kept.verdicts key i {
        <li>
          <LittleDome
            past={PastTry { batch: kept.number, recipe: Recipe.all[i], verdict }}
            on.open={open(value)}
          />
        </li>
      }
    </ol>
    if kept.verdicts.size < cages_in_a_batch {
      <div class="unfinished">
        <small>"{kept.verdicts.size} of {cages_in_a_batch}"</small>
        <button class="small" aria-label="Carry on with {@name}" on.click={carry_on()}>
          "Carry on"
        </button>
      </div>
    }
  </li>
}
