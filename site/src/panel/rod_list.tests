import test_tabs { css }
import ../player {
  charge, message, open_game, play_words, press_keys, words_by_place, words_played,
}
import ../saves { open_save, save_of }

with test_tabs

test "each rod says how far it is from the end of what's typed" {
  set_time_limit(120s)
  tab = open_game()
  expect tab.texts(css(".aim")) == ["←7 in 5", "←4 in 4", "←1 in 5", "2→ in 5", "7→ in 6"]
  press_keys(tab, "sto")
  expect tab.texts(css(".aim")) == ["←7 in 2", "←4 in 1", "←1 in 2", "2→ in 2", "7→ in 3"]
  expect tab.texts(css(".open .tower")) == ["Windmill", "Steeple", "Castle"]
  press_keys(tab, "rm")
  expect tab.texts(css(".aim")).filter(aim => aim != "") == ["on the tip", "8→ in 1"]
}

test "no rod shows an aim while the typed bolt is stopped at a balloon" {
  set_time_limit(120s)
  tab = open_game("/?storm=101")
  press_keys(tab, "storm")
  for _ in 0..3 {
    expect tab.texts(css(".aim")).join("") == ""
    tab.press("backspace")
  }

  expect tab.value("Your word") == "st" and tab.texts(css(".aim"))[2] == "1→ in 3"

  // Neither begins a word. The bolt follows STOZ to the balloon, but ends short of it for STP.
  tab.type("Your word", "stoz")
  expect tab.texts(css(".aim")).join("") == ""
  tab.type("Your word", "stp")
  expect tab.texts(css(".aim"))[2] == "←1 in 2"
  tab.visit("/?storm=1")
  tab.type("Your word", "storm")
  expect tab.texts(css(".rod:nth-child(3) .aim")) == ["on the tip"]
}

test "a rod is open only to a word that there's charge for" {
  set_time_limit(120s)
  tab = open_game("/?storm=100")
  play_words(tab, "barge barb bale blob")
  tab.type("Your word", "s")
  expect message(tab) == "S leads to a rod, but not for the 5 charge that you have."
  expect tab.count(css(".rods .open")) == 0 and tab.texts(css("span.tiles")).join("") == ""
  tab.type("Your word", "bo")
  expect tab.texts(css(".open .tower")) == ["Mast"] and tab.texts(css("span.tiles")) == ["B O"]
  tab.click("Remove BLOB")
  tab.type("Your word", "s")
  expect tab.texts(css(".open .tower")) == ["Castle", "Mast"]
  expect message(tab) == "S can lead to the Castle or Mast."
}

test "a rod that's too costly isn't named, and isn't open with nothing typed either" {
  set_time_limit(120s)
  tab = open_game()
  play_words(tab, "stare stow storm breeze")
  tab.type("Your word", "sh")
  expect tab.texts(css(".open .tower")) == ["Castle"]
  expect message(tab) == "SH can lead to the Castle."
  play_words(tab, "stork")
  expect tab.count(css(".rods .open")) == 0
  expect message(tab).ends_with("Too little charge is left to finish, so remove a word.")
  tab.type("Your word", "sticky")
  expect message(tab) == "STICKY needs 4 charge, and you have 3."
}

test "a shared trunk is paid for once, and stays until its last word goes" {
  set_time_limit(120s)
  tab = open_game()
  play_words(tab, "storm stork")
  expect message(tab) == "Added STORK for 1 charge. Fork from the bolt to reach another rod."
  expect charge(tab) == "13 charge left 6 of 19 spent"
  expect tab.texts(css(".remove")) == ["+1", "+1"] and tab.texts(css(".own")) == ["M", "K"]
  tab.click("Remove STORM")
  expect message(tab)
    == "Removed STORM, and got 1 charge back. Fork from the bolt to reach another rod."
  expect charge(tab) == "14 charge left 5 of 19 spent"
  expect tab.texts(css(".struck .tower")) == ["Castle"] and tab.texts(css(".remove")) == ["+5"]
  tab.click("Remove STORK")
  expect charge(tab) == "19 charge left 0 of 19 spent"
}

test "the meter shows what a word would cost, and one that costs too much is refused" {
  set_time_limit(120s)
  tab = open_game()
  play_words(tab, "storm")
  press_keys(tab, "star")
  expect tab.count(css(".cells .full")) == 12 and tab.count(css(".cells .wanted")) == 2
  play_words(tab, "breeze cloudy rain")
  expect message(tab) == "RAIN needs 4 charge, and you have 2."
  expect charge(tab) == "2 charge left 17 of 19 spent"
  expect tab.count(css(".meter.short")) == 1
  tab.type("Your word", "star")
  expect tab.count(css(".meter.short")) == 0
}

test "the meter shows what a swap takes beyond its refund, and is short only if it's refused" {
  set_time_limit(120s)
  tab = open_game()
  play_words(tab, "storm stork dress bang")
  tab.type("Your word", "eight")
  expect tab.count(css(".cells .wanted")) == 4 and tab.count(css(".meter.short")) == 0
  play_words(tab, "stormy")
  tab.type("Your word", "eight")
  expect tab.count(css(".meter.short")) == 1
  tab.type("Your word", "stow")
  expect tab.count(css(".cells .full")) == 3 and tab.count(css(".wanted, .meter.short")) == 0
}

// Only a save from before there were swaps can have two words that end on one rod, as STARE and
// START do here and below.
test "a double click removes one word, though another takes its place" {
  set_time_limit(120s)
  tab = open_save(save_of([`[1,{"words":["STARE","START","STAR"]}]`]))
  expect tab.texts(css(".stray .remove")) == ["+1", "+0"]
  tab.double_click("Remove STARE")
  expect words_played(tab) == ["START", "STAR"]
}

test "a played word can be retyped, to fork from it" {
  set_time_limit(120s)
  tab = open_game()
  play_words(tab, "storm")
  tab.click("Retype STORM")
  for key in ["backspace", "k", "enter"] { tab.press(key) }
  expect words_played(tab) == ["STORM", "STORK"]
}

test "a rod keeps its earliest word through a reload" {
  set_time_limit(120s)
  tab = open_save(save_of([`[1,{"words":["START","STARE"]}]`]))
  tab.reload()
  expect tab.texts(css(".struck .tiles")) == ["S T A R T"]
  expect tab.texts(css(".stray .tiles")) == ["S T A R E"]
}

test "a swap takes the rod ahead of an old save's stray, also after a reload" {
  set_time_limit(120s)
  tab = open_save(save_of([`[1,{"words":["START","STARE"]}]`]))
  play_words(tab, "dress")
  expect message(tab).starts_with("Swapped START for DRESS: 1 back, 5 paid.")
  tab.reload()
  expect words_by_place(tab) == ["Lighthouse DRESS", "Stray STARE"]
}
