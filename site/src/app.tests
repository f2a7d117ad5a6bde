import test_tabs { css, open_blank_tab }
import ./player { open_game, words_played }

with test_tabs

test "on a phone, the sky and the keys show together, and a word can be tapped in" {
  set_time_limit(120s)
  tab = open_blank_tab()
  tab.add_touch_screen()
  tab.resize(360, 660)
  tab.visit("/")
  for key in ["S, 1 left", "T, 1 left", "O, 2 right", "W, 4 left", "Enter"] {
    tab.tap(key)
    expect not tab.overflows_horizontally(css("html"))
  }

  enter = tab.bounding_box("Enter")
  expect tab.bounding_box(css("canvas")).y == 0.0 and enter.y + enter.height <= 660.0
  expect words_played(tab) == ["STOW"]
}

test "clicking and typing at random breaks nothing" {
  set_time_limit(240s)
  open_game().run_random_steps(40)
}
