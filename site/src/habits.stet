// The notebook's table of habits, and its count of lessons.
import fields
import extra/data_table
import ./rules/habits { Habits, all_tries, tries_at }
import ./rules/notebook { Batch }
import ./rules/recipe { Recipe }
import ./wording

const dash = "–"

data Row { style: Text, tried: Int, found: Int, stuck: Int, points: Text, spare: Text }
Row is fields.Fields

fn Row.of(style: Str, habits: Habits) -> Row {
  Row {
    style,
    tried: habits.tried,
    found: habits.found,
    stuck: habits.stuck,
    points: habits.mean_points().map(points => "{points}") else dash,
    spare: habits.mean_spare().map(wording.millimeters) else dash,
  }
}

fn figures(field: Str, label: Str) -> data_table.Column {
  data_table.column(field, label, sortable: false, numeric: true)
}

pub view HabitsTable(batches: List<Batch>) {
  live overall = Habits.of(all_tries(batches))
  live styles =
    Recipe.all.map(recipe => Row.of(wording.title(recipe), Habits.of(tries_at(recipe, batches))))
  live columns = [
    data_table.column("style", "Style", sortable: false),
    figures("tried", "Cages tried"),
    figures("found", "Widest found"),
    figures("stuck", "Berries stuck"),
    figures("points", "Mean points"),
    figures("spare", "Mean to spare"),
  ]
  live table =
    data_table.table(@styles + [Row.of("All together", @overall)], row => row.style, @columns)

  <data_table.Table class="habits" table={@table} label="Habits" cards={false}/>
  <ul class="lessons">
    <li>
      <strong>{@overall.rim_lessons.with_noun("rim lesson", "rim lessons")}</strong>
      <small>{wording.advice(:rim)}</small>
    </li>
    <li>
      <strong>{@overall.sprawl_lessons.with_noun("sprawl lesson", "sprawl lessons")}</strong>
      <small>{wording.advice(:sprawl)}</small>
    </li>
  </ul>
}
