// The button that opens the notebook, and the habits and batches in it.
import icons { Icon }
import widgets/dialog
import ./batch
import ./calendar
import ./double_tap { Shield }
import ./game
import ./habits { HabitsTable }
import ./look_back { PastTry }
import ./progress { LittleDome }
import ./rules/notebook { Batch, BatchNumber, cages_in_a_batch, total }
import ./rules/recipe { Recipe }
import ./saved_notebook

pub view NotebookButton() {
  fn open() {
    calendar.check_date()
    game.pause(:notebook)
  }

  <button class="ghost" on.click={open()}>
    <Icon name={icons.notebook_text}/><span>"Notebook"</span>
  </button>
  if game.cover == :notebook { <Pages batches={saved_notebook.listed()}/> }
}

view Pages(batches: List<Batch>) {
  action ask_to_remove(number: BatchNumber) {
    skip if running

    numbers = batches.map(kept => kept.number)
    row = numbers.find(number) else return
    nearest_first = numbers[row..] + numbers[..row].reversed()
    calendar.check_date()
    question = "Remove {calendar.name_of(number)}?"
    if await dialog.confirm(
      question,
      detail: "Its first tries still stand.",
      accept: "Remove it",
      decline: "Keep it",
      is_destructive: true,
    ) {
      saved_notebook.remove(number)
    }

    // The focus can't go back to a button that has gone, whichever tab removed its batch.
    still_listed = saved_notebook.listed().map(kept => kept.number)
    match nearest_first.first_where(other => still_listed.has(other)) {
      some(nearest) => if nearest != number { Window.focus("batch-{nearest}") }
      none => Window.focus("notebook-title")
    }
  }

  <dialog.Dialog class="notebook" aria-label="Notebook" tabindex="-1" on.close={game.resume()}>
    <header>
      <h2 id="notebook-title" tabindex="-1" autofocus>"Notebook"</h2>
      <button class="icon ghost" aria-label="Close the notebook" on.click={game.resume()}>
        <Icon name={icons.x}/>
      </button>
    </header>
    // It isn't last, since the look trims the margin of whatever is.
    <Shield layer={1}/>
    if batches.is_empty() {
      <p>"Nothing tried yet."</p>
    } else {
      <h3>"Habits"</h3>
      <HabitsTable batches={batches}/>
      <h3>"Batches"</h3>
      <ul class="batches">
        for kept in batches key kept.number {
          <Entry kept={kept} on.remove={ask_to_remove(kept.number)}/>
        }
      </ul>
    }
  </dialog.Dialog>
}

view Entry(kept: Batch, on.remove) {
  live name = calendar.name_of(kept.number)
  live is_in_flight = saved_notebook.has_berry_in_flight(kept.number)

  fn open(past: PastTry) {
    look_back.open(past)
    game.resume()
  }

  fn carry_on() {
    game.resume()
    batch.carry_on(kept.number)
  }

  <li>
    <h4 id="batch-{kept.number}" tabindex="-1">{@name}</h4>
    <strong>{total(kept.verdicts).with_noun("point", "points")}</strong>
    <ol class="domes">
      for i, verdict in kept.verdicts key i {
        <li>
          <LittleDome
            past={PastTry { batch: kept.number, recipe: Recipe.all[i], verdict }}
            on.open={open(value)}
          />
        </li>
      }
    </ol>
    <div class="choices">
      if kept.verdicts.size < cages_in_a_batch {
        <div class="unfinished">
          <small>"{kept.verdicts.size} of {cages_in_a_batch}"</small>
          <button class="small" aria-label="Carry on with {@name}" on.click={carry_on()}>
            "Carry on"
          </button>
        </div>
      }
      <button
        class="small ghost"
        aria-label="Remove {@name}"
        disabled={@is_in_flight}
        on.click={on.remove()}
      >
        "Remove"
      </button>
    </div>
    if @is_in_flight { <p>"It can't be removed while its berry is flying."</p> }
  </li>
}
