// A tab that's left open overnight.
import clock { FakeClock }
import test_tabs { BrowserTab, becomes_true, css, wait }
import ./player { click_and_outwait_shield, open_game, skip_turn, try_any_gap }
import ./reader { names }
import ./rules/sample_tries { notebook_of, perfect }

// It's 09:00 UTC on 8 January 2027.
with test_tabs, Clock = FakeClock { ms: 1_799_398_800_000 }

fn try_trellis(tab: BrowserTab) {
  try_any_gap(tab)
  expect becomes_true(30s, () => tab.is_visible("Next cage"))
  wait(10s)
}

test "in yesterday's tab, removing today's batch leaves yesterday's" {
  set_time_limit(5m)
  first = open_game(batch: none)
  try_trellis(first)
  verdict = first.texts(css(".verdict"))
  wait(24h)
  second = open_game(batch: none)
  try_trellis(second)
  for tab in [first, second] {
    tab.click("Notebook")
    expect names(tab) == ["Today's batch", "Batch 20270108"]
  }

  first.click("Remove Today's batch")
  expect first.is_visible("Remove Today's batch?")
  first.click("Remove it")
  for tab in [first, second] { expect names(tab) == ["Batch 20270108"] }
  first.press("escape")
  expect first.is_visible("Batch 20270108 · Cage 1 of 5")
  expect first.texts(css(".verdict")) == verdict
}

type Opened = nothing | notebook | question

fn name_on(today: Int, batch: Int) -> Text {
  if batch == today { "Today's batch" } else { "Batch {batch}" }
}

test "whenever midnight comes, names go by the device's date, and the batch that was pressed goes" {
  set_time_limit(10m)
  (zone, until_midnight) = each(("Asia/Tokyo", 6h), ("America/Los_Angeles", 23h))
  open_at_midnight = each(Opened.all)
  (pressed, other) = each((20270108, 20270109), (20270109, 20270108))
  saved = notebook_of(20270108, 20270109, [perfect])
  tab = open_game(batch: none, saved: saved, time_zone: zone)
  skip_turn(tab)
  for key in ["up", "b"] { tab.press(key) }
  wait(until_midnight - 5m)

  var today = 20270108
  for opened in Opened.all {
    match opened {
      :nothing => {}
      :notebook => tab.click("Notebook")
      :question => {
        tab.click(css(".batches > li:has(#batch-{pressed}) button", text: "Remove"))
        expect tab.is_visible("Remove {name_on(today, pressed)}?")
      }
    }

    if opened != :nothing {
      expect names(tab) == [name_on(today, 20270109), name_on(today, 20270108)]
    }

    expect tab.texts(css(".panel hgroup p")) == ["{name_on(today, 20270108)} · Cage 2 of 5"]
    if opened == open_at_midnight {
      wait(10m)
      today = 20270109
    }
  }

  click_and_outwait_shield(tab, "Remove it")
  tab.press("escape")
  tab.click("Notebook")
  expect names(tab) == [name_on(today, other)]
  tab.press("escape")
  expect tab.is_visible("Batch 20270108 · Cage 2 of 5") and tab.is_enabled("Try the berry")
  expect tab.texts(css(".berry-size")) == ["15.5 mm"]
}
