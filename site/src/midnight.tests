// A tab that's left open overnight.
import clock { FakeClock }
import test_tabs { BrowserTab, becomes_true, css, open_blank_tab, wait }
import ./player { names }

// It's 09:00 UTC on 8 January 2027.
with test_tabs, Clock = FakeClock { ms: 1_799_398_800_000 }

fn open_today() -> BrowserTab {
  tab = open_blank_tab()
  tab.set_frame_rate(5)
  tab.visit("/")
  expect becomes_true(30s, () => tab.is_visible("Turn the cage"))
  tab
}

fn try_trellis(tab: BrowserTab) {
  for key in ["g", "g", "up", "g"] { tab.press(key) }
  expect becomes_true(30s, () => tab.is_visible("Next cage"))
  wait(10s)
}

test "in yesterday's tab, removing today's batch leaves yesterday's" {
  set_time_limit(5m)
  first = open_today()
  try_trellis(first)
  verdict = first.texts(css(".verdict"))
  wait(24h)
  second = open_today()
  try_trellis(second)
  for tab in [first, second] {
    tab.click("Notebook")
    expect names(tab) == ["Today's batch", "Batch 20270108"]
  }

  first.click("Remove Today's batch")
  expect first.is_visible("Remove Today's batch?")
  first.click("Remove it")
  for tab in [first, second] { expect names(tab) == ["Batch 20270108"] }
  first.press("escape")
  expect first.is_visible("Batch 20270108 · Cage 1 of 5")
  expect first.texts(css(".verdict")) == verdict
}
