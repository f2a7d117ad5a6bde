import test_tabs { css }
import ../player { charge, click_sky, message, open_game, play_words, press_keys }

with test_tabs

test "every key shows its bend" {
  set_time_limit(120s)
  expect open_game().texts(css(".keys")) == [
    "Q ←3 W ←4 E ←1 R ←2 T ←1 Y 3→ U 1→ I 4→ O 2→ P 2→",
    "A ←2 S ←1 D ←2 F ←3 G ←3 H 3→ J 4→ K 4→ L 2→",
    "Z ←4 X ←4 C ←2 V ←3 B ←1 N 2→ M 1→ Enter",
  ]
}

test "a word can be typed on both keyboards at once, and mended on the way" {
  set_time_limit(120s)
  tab = open_game()
  press_keys(tab, "st7x")
  expect message(tab) == "No word in the list begins with STX."
  tab.click("Erase a letter")
  tab.click("O, 2 right")
  press_keys(tab, "r")
  tab.click("M, 1 right")
  expect message(tab) == "STORM reaches the Steeple for 5 charge. Press Enter."
  tab.press("enter")
  tab.press("enter")
  expect message(tab) == "Added STORM for 5 charge. Now try STORK, which shares its trunk."
  expect tab.value("Your word") == ""
}

test "keys work after a click on the sky, but a shortcut types nothing" {
  set_time_limit(120s)
  tab = open_game()
  for key in ["ctrl+c", "backspace", "s", "t", "o", "w", "x", "backspace", "enter"] {
    click_sky(tab, 800.0, 300.0)
    tab.press(key)
  }

  expect message(tab) == "Added STOW for 4 charge. Fork from the bolt to reach another rod."
}

test "a refused word stays in the field, with the reason" {
  set_time_limit(120s)
  tab = open_game()
  play_words(tab, "sto")
  expect message(tab) == "STO isn't in the list, whose words have 4 to 6 letters."
  expect tab.value("Your word") == "sto"
  play_words(tab, "strikes")
  expect message(tab) == "STRIKES isn't in the list, whose words have 4 to 6 letters."
  play_words(tab, "storm storm")
  expect message(tab) == "STORM is already in the bolt."
}

test "the field stops at ten letters, which are refused for no charge" {
  set_time_limit(120s)
  tab = open_game()
  press_keys(tab, "thunderstorms")
  expect tab.value("Your word") == "thundersto"
  expect message(tab) == "No word in the list begins with THUNDERSTO."
  tab.press("enter")
  expect message(tab) == "THUNDERSTO isn't in the list, whose words have 4 to 6 letters."
  expect charge(tab) == "19 charge left 0 of 19 spent"
}

test "only the letters of a paste are kept" {
  set_time_limit(120s)
  tab = open_game()
  tab.paste("Your word", " Sto-rm é⚡")
  expect tab.value("Your word") == "Storm"
}

test "keys that go on to a word stand out, and so do those that are paid for" {
  set_time_limit(120s)
  tab = open_game()
  play_words(tab, "storm")
  press_keys(tab, "stor")
  expect tab.texts(css(".key:not(.dead) b")) == ["E", "Y", "K", "M"]
  expect tab.texts(css(".key.paid b")) == ["M"]
}

test "Escape clears the field" {
  set_time_limit(120s)
  tab = open_game()
  press_keys(tab, "rai")
  tab.press("escape")
  press_keys(tab, "s")
  expect tab.value("Your word") == "s"
}

test "just the keys that would land on a balloon are marked, for screen readers too" {
  set_time_limit(120s)
  tab = open_game("/?storm=101")
  expect tab.texts(css(".key.blocked b")).sorted() == ["A", "C", "D", "R"]
  expect tab.is_visible("C, 2 left, hits a balloon") and tab.is_visible("O, 2 right")
  press_keys(tab, "st")
  expect tab.texts(css(".key.blocked b")).sorted() == ["L", "N", "O", "P"]
  expect tab.is_visible("C, 2 left") and tab.count(css(".key .mark")) == 4
  tab.click("O, 2 right, hits a balloon")
  expect message(tab) == "STO hits a balloon."
  tab.visit("/?storm=1")
  expect tab.count(css(".key.blocked")) == 0
}
