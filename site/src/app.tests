import test_tabs { css, open_tab, wait }

test "a cage is drawn on its plate" with test_tabs {
  tab = open_tab("/")
  wait(1s)
  expect tab.color_at(css("canvas"), 470.0, 450.0).a == 255
  expect tab.color_at(css("canvas"), 5.0, 5.0).a == 0
}
