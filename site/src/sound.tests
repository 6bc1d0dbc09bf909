import test_tabs
import ./player { open_game }

test "the sound stays off after a reload" with test_tabs {
  set_time_limit(120s)
  tab = open_game()
  tab.click("Turn sound off")
  tab.reload()
  expect tab.is_visible("Turn sound on")
}
