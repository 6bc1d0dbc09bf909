import test_tabs { css, wait }
import ./player { open_game, play_batch, save }
import ./rules/cook
import ./rules/recipe { Recipe }
import ./rules/sample_tries { notebook_of }
import ./rules/verdict { Verdict }

with test_tabs

test "a whole batch is played, added up, shared and remembered" {
  set_time_limit(5m)
  cages = Recipe.all.map(recipe => cook.make_cage(recipe, 1))
  expect cages.map(cage => Int(cage.widest())) == [266, 217, 262, 297, 270]

  tab = open_game()
  play_batch(tab, 1, [(1, 200), (0, 217), (0, 400), (1, 400), (0, 150)])

  // The last berry scores 70 × (15 / 27)³, which is 12.
  for _ in 0..2 {
    expect tab.texts(css(".results strong")) == ["29", "100", "30", "0", "42"]
    expect tab.texts(css(".progress li")) == ["29", "100", "30", "0", "42"]
    expect tab.texts(css(".results small"))[..3] == [
      "2nd widest gap, 20.0 mm passed",
      "Widest gap, 21.7 mm passed",
      "Widest gap, 40.0 mm stuck",
    ]
    expect tab.is_visible("Batch 1 · 201 of 500") and tab.is_visible("Apprentice")
    expect tab.is_visible("Your best batch scored 201.")
    tab.reload()
  }

  tab.click("Challenge a friend")
  expect tab.copied() is some(text)
    and text.starts_with("I scored 201 of 500")
    and text.ends_with("/?batch=1")

  tab.click("Spin another batch")
  wait(5s)
  expect tab.texts(css(".progress p")) == ["0 points"] and tab.is_visible("Turn the cage")
  tab.back()
  expect tab.is_visible("Batch 1 · 201 of 500")
}

fn try_that_scores(points: Int) -> Verdict {
  (rank, gap) = if points >= 30 { (1, 400) } else { (2, 360) }
  List
      .filled_by(gap - 29, i => Verdict { rank, gap, widest: 400, berry: 30 + i, passed: true })
      .first_where(verdict => verdict.points() == points)
    else panic("some berry scores {points}")
}

test "the results are headed by the standing that their total has earned" {
  set_time_limit(120s)
  tab = open_game()
  for (lowest, highest, standing) in [
    (0, 129, "Pot Washer"),
    (130, 249, "Apprentice"),
    (250, 349, "Pastry Cook"),
    (350, 439, "Head Pâtissier"),
    (440, 500, "Sugar Sculptor"),
  ] {
    for total in [lowest, highest] {
      save(tab, notebook_of(1, 1, List.filled_by(5, i => try_that_scores((total + i) / 5))))
      tab.reload()
      expect tab.texts(css(".panel hgroup > *")) == ["Batch 1 · {total} of 500", standing]
    }
  }
}
