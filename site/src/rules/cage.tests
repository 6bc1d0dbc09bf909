import ./flick
import ./samples { lantern, place }

test "a lead is clear if it's at least a tenth, and at least 1.5 mm" {
  expect clearly_beats(220, 200) and not clearly_beats(219, 200)
  expect clearly_beats(115, 100) and not clearly_beats(114, 100)
}

test "a cage is offered only if its best gap clearly beats the runner-up" {
  // These holes admit 34.0 mm, 30.0 mm and 19.8 mm. In the last cage, the panes tie for first.
  expect Cage.offer(lantern(73.0))?.widest() == 340
  expect Cage.offer(lantern(75.0)) is none
  expect Cage.offer(lantern(80.0)) is none
}

test "a cage is refused if it has no runner-up, or no berry could fill it" {
  expect Cage.offer([flick.rim()]) is none
  expect Cage.offer(lantern(60.0)) is none
}

test "each opening is found at its own spot, and equal ones share a rank" {
  cage = Cage.offer(lantern(73.0)) else panic("it's a fair cage")
  expect cage.openings.size == 13
  for i, opening in cage.openings {
    expect cage.opening_at(opening.spot()) == i
    expect cage.rank(i) == (if i == 0 { 1 } else { 2 })
  }

  expect cage.opening_at(place(30.0, 20.0)) is none
}

test "the way up the front meets a pane, and then the hole at the top" {
  cage = Cage.offer(lantern(73.0)) else panic("it's a fair cage")
  round = each(15.0, 200.0, -80.0)
  expect cage.openings_up_from(round.to_radians()) is [pane, 0]
    and cage.opening_at(place(round, 20.0)) == pane
}
