import test_tabs { role }
import ../player { open_game, press_keys }

test "keys that are pressed over the help don't reach the game" with test_tabs {
  set_time_limit(120s)
  tab = open_game()
  press_keys(tab, "st")
  tab.click("How to play")
  expect tab.count(role(:dialog)) == 1
  press_keys(tab, "xx")
  tab.press("escape")
  press_keys(tab, "o")
  expect tab.count(role(:dialog)) == 0 and tab.value("Your word") == "sto"
}

test "the help explains balloons and swaps" with test_tabs {
  set_time_limit(120s)
  tab = open_game()
  tab.click("How to play")
  expect tab.has_text(role(:dialog), "a word is blocked if any letter lands on one.")
  expect tab.has_text(role(:dialog), "If your word ends on a rod that has one, Enter swaps them.")
}
