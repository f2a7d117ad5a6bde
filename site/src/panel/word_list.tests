import test_tabs { css }
import ../player { charge, open_game, press_keys, words_played }

test "the list narrows with each letter, and a click tries a word for free" with test_tabs {
  set_time_limit(120s)
  tab = open_game()
  press_keys(tab, "x")
  expect tab.is_visible("1 word begins with X. Type another letter for a list.")
  tab.type("Your word", "stor")
  expect tab.texts(css(".words button")) == ["STORE", "STORK", "STORM", "STORMY", "STORY"]
  tab.click("Try STORK")
  expect tab.value("Your word") == "STORK" and words_played(tab).is_empty()
  tab.press("enter")
  expect words_played(tab) == ["STORK"]
}

test "a double click tries one word, though another takes its place" with test_tabs {
  set_time_limit(120s)
  tab = open_game()
  press_keys(tab, "bal")
  expect tab.texts(css(".words button"))[2] == "BALL"
  place = tab.bounding_box("Try BALL")
  tab.double_click("Try BALL")
  expect tab.texts(css(".words button"))[2] == "BALLET" and tab.bounding_box("Try BALLET") == place
  expect tab.value("Your word") == "BALL" and charge(tab) == "19 charge left 0 of 19 spent"
}

test "blocked words are struck through, for screen readers too" with test_tabs {
  set_time_limit(120s)
  tab = open_game("/?storm=101")
  press_keys(tab, "st")
  struck = tab.texts(css(".words .blocked"))
  expect struck.has("STOW")
  expect struck == tab.texts(css(".words button")).filter(word => word.starts_with("STO"))
  expect tab.is_visible("Try STOW, which hits a balloon") and tab.is_visible("Try STICKY")
}
