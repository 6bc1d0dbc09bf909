// How the page puts its cages and figures into words.
import ./picture/fruit
import ./rules/lesson { Lesson }
import ./rules/recipe { Recipe }
import ./rules/verdict { Verdict }

pub table title(recipe: Recipe) -> Str {
  :trellis => "The Trellis"
  :fan     => "The Fan"
  :crown   => "The Crown"
  :curls   => "The Curls"
  :nest    => "The Nest"
}

pub table introduction(recipe: Recipe) -> Str {
  :trellis => "One gap in this cage would let a bigger berry through than any other."
  :fan     => "A long sliver can look roomy, but a berry is round."
  :crown   => "From above, the gaps near the rim look smaller than they are."
  :curls   => "The cook is showing off. A sprawling gap is only as good as its roomiest spot."
  :nest    => "The last of the caramel, all at once. Take your time."
}

// The space doesn't break, so that a figure keeps its unit.
pub fn millimeters(tenths: Int) -> Text { "{tenths / 10}.{tenths % 10}\u{a0}mm" }

pub fn ordinal(number: Int) -> Text {
  if 11 <= number % 100 <= 13 { return "{number}th" }
  match number % 10 {
    1 => "{number}st"
    2 => "{number}nd"
    3 => "{number}rd"
    else => "{number}th"
  }
}

pub fn headline(verdict: Verdict) -> Text {
  spare = verdict.gap - verdict.berry
  if not verdict.passed { return "Too big by {millimeters(-spare)}." }
  if spare == 0 {
    "Through, with nothing to spare!"
  } else {
    "Through, with {millimeters(spare)} to spare."
  }
}

pub fn account(verdict: Verdict) -> Text {
  berry = "Your {fruit.kind(verdict.berry).name} was {millimeters(verdict.berry)}"
  gap = "your gap admits {millimeters(verdict.gap)}"
  if verdict.rank == 1 { return "{berry}, and {gap}. You found the widest!" }
  "{berry}, and {gap}. It's the {ordinal(verdict.rank)} widest."
}

pub table advice(lesson: Lesson) -> Str {
  :rim    => "The widest was down by the rim, where gaps look squashed."
  :sprawl => "Yours has more area, but less room for a round berry."
}

pub fn summary(verdict: Verdict) -> Text {
  gap: Text = if verdict.rank == 1 { "Widest gap" } else { "{ordinal(verdict.rank)} widest gap" }
  "{gap}, {millimeters(verdict.berry)} {if verdict.passed { "passed" } else { "stuck" }}"
}

pub table standing(total: Int) -> Str {
  440..=500 => "Sugar Sculptor"
  350..=439 => "Head Pâtissier"
  250..=349 => "Pastry Cook"
  130..=249 => "Apprentice"
  else      => "Pot Washer"
}

expect [1, 2, 3, 4, 11, 12, 13, 21, 112].map(ordinal).join(" ")
  == "1st 2nd 3rd 4th 11th 12th 13th 21st 112th"
