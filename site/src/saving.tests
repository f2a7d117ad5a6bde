// What one tab saves and reads back when all is well. The ways in which that can go wrong are in
// damaged_saves.tests, failed_saves.tests and two_tabs.tests.
import test_tabs { css }
import ./player { alert, charge, open_game, play_words, press_keys, words_played }
import ./saves { open_save }

with test_tabs

test "each storm keeps its own words, through a reload and a later visit" {
  set_time_limit(120s)
  tab = open_game()
  play_words(tab, "storm")
  press_keys(tab, "st")
  tab.click("Storm 1")
  tab.click("Storm 2, 0 stars")
  expect charge(tab) == "20 charge left 0 of 20 spent" and tab.value("Your word") == ""
  play_words(tab, "wheat")
  tab.reload()
  expect words_played(tab) == ["WHEAT"] and tab.address() == "/?storm=2"
  tab.visit("/")
  expect tab.is_visible("Storm 2")
  tab.visit("/?storm=1")
  expect words_played(tab) == ["STORM"]
}

test "a word, a removal and a hint are each saved under the storm that's showing" {
  set_time_limit(120s)
  tab = open_game("/?storm=2")
  play_words(tab, "wheat whey")
  tab.click("Remove WHEAT")
  tab.click("Hint")
  expect tab.stored(:local, "progress")
    == `{"latest":2,"attempts":[[2,{"words":["WHEY"],"stars":0,"hints":1}]]}`
}

test "muting is remembered, and Enter still adds a word that's typed afterward" {
  set_time_limit(120s)
  tab = open_game()
  tab.click("Mute")
  press_keys(tab, "stow")
  tab.press("enter")
  tab.reload()
  expect tab.attribute("Mute", "aria-pressed") == "true" and words_played(tab) == ["STOW"]
}

test "a first visit and an intact save get no warning" {
  set_time_limit(120s)
  tab = open_game()
  expect alert(tab) == ""
  play_words(tab, "storm")
  tab.reload()
  expect alert(tab) == "" and tab.stored_keys(:local) == ["progress"]
}

test "saved words that break the rules are left out" {
  set_time_limit(120s)
  tab = open_save(`{"attempts":[[1,{"words":["STORM","STORM","é","BREEZE","CLOUDY","RAIN"]}]]}`)
  expect words_played(tab) == ["STORM", "BREEZE", "CLOUDY"]
}

test "a saved word that's blocked is left out, and isn't damage" {
  set_time_limit(120s)
  save = `{"latest":101,"attempts":[[101,{"words":["STEAD","STORM","SNAG"],"stars":0,"hints":0}],`
    + `[1,{"words":["STORM"],"stars":3,"hints":2}]]}`
  tab = open_save(save)
  expect tab.is_visible("Storm 101") and words_played(tab) == ["STEAD", "SNAG"]
  expect charge(tab) == "11 charge left 8 of 19 spent" and alert(tab) == ""
  tab.click("Storm 101")
  tab.click("Storm 1, 3 stars")
  expect words_played(tab) == ["STORM"]
  play_words(tab, "stare stow stork sticky")
  expect tab.has_text(css(".victory"), "You spent 14 charge and 2 hints,")
}

test "a blocked word and a field that's left out get no warning" {
  set_time_limit(120s)
  tab = open_save(`{"latest":101,"attempts":[[101,{"words":["STORM","STARE"]}]]}`)
  expect words_played(tab) == ["STARE"] and alert(tab) == ""
  play_words(tab, "snag")
  expect tab.stored_keys(:local) == ["progress"]
}
