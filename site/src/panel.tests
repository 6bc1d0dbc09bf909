import test_tabs { css }
import ./player { open_game, skip_turn }

test "the berry beside the slider is named by its size" with test_tabs {
  set_time_limit(120s)
  tab = open_game()
  skip_turn(tab)
  for (berry, words) in [
    (30, "3.0 mm redcurrant"), (119, "11.9 mm redcurrant"),
    (120, "12.0 mm blueberry"), (189, "18.9 mm blueberry"),
    (190, "19.0 mm cranberry"), (239, "23.9 mm cranberry"),
    (240, "24.0 mm gooseberry"), (299, "29.9 mm gooseberry"),
    (300, "30.0 mm grape"), (400, "40.0 mm grape"),
  ] {
    tab.type("Berry size", "{berry}")
    expect tab.texts(css(".sizer p span")).join(" ") == words
  }
}
