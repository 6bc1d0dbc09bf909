import test_tabs { wait }
import ./player { open_game }

with test_tabs

test "the cage waits to be turned, turns for nine seconds, and then asks for a gap" {
  set_time_limit(120s)
  tab = open_game()
  wait(12s)
  tab.click("Turn the cage")
  wait(8s)
  expect tab.is_visible("Watch closely.")
  wait(2s)
  expect tab.is_visible("Pick the widest gap.")
}

test "the turn isn't used up while the tab is hidden" {
  set_time_limit(120s)
  tab = open_game()
  tab.click("Turn the cage")
  tab.hide()
  wait(1m)
  tab.show()
  wait(1s)
  expect tab.is_visible("Watch closely.")
}
