import test_tabs { css }
import ../player { open_game, press_keys, words_played }

test "the list narrows with each letter, and a click tries a word for free" with test_tabs {
  set_time_limit(120s)
  tab = open_game()
  press_keys(tab, "x")
  expect tab.is_visible("1 word begins with X. Type another letter for a list.")
  tab.type("Your word", "stor")
  expect tab.texts(css(".words button")) == ["STORE", "STORK", "STORM", "STORMY", "STORY"]
  tab.click("Try STORK")
  expect tab.value("Your word") == "STORK" and words_played(tab).is_empty()
  tab.press("enter")
  expect words_played(tab) == ["STORK"]
}
