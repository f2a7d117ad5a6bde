// The moves that a player makes in one tab. Saving them is tested in saving.tests.
import test_tabs { css, wait }
import ./player { charge, message, open_game, play_words, words_by_place, words_played }
import ./rules/published
import ./saves { open_save }

with test_tabs

test "an empty bolt suggests STORM in storm 1, and a beginning in the storms that teach nothing" {
  set_time_limit(120s)
  tab = open_game()
  opening = "Try typing STORM, and watch each letter bend the bolt."
  expect message(tab) == opening
  play_words(tab, "stow")
  tab.click("Remove STOW")
  expect message(tab) == "Removed STOW, and got 4 charge back. {opening}"
  for number in [2, 102] {
    tab.visit("/?storm={number}")
    expect message(tab) == "Look for a beginning that keeps many rods glowing."
  }
}

test "the game in README.md goes as it's shown" {
  set_time_limit(120s)
  tab = open_game("/?storm=1")
  expect charge(tab).starts_with("19 charge left") and tab.texts(css(".aim"))[2] == "←1 in 5"
  for (word, rod, cost, left) in [
    ("STORM", "Steeple", 5, 14),
    ("STORK", "Castle", 1, 13),
    ("STOW", "Windmill", 1, 12),
    ("STARE", "Lighthouse", 3, 9),
    ("STICKY", "Mast", 4, 5),
  ] {
    tab.type("Your word", word)
    expect message(tab) == "{word} reaches the {rod} for {cost} charge. Press Enter."
    tab.press("enter")
    expect charge(tab).starts_with("{left} charge left")
  }

  expect tab.is_visible("A perfect bolt") and tab.name_of(css(".victory .stars")) == "3 of 3 stars"
  expect tab.is_visible("You spent 14 charge, and no words in the list can do it for less.")
}

test "a win can be shared, leads on to the next storm, and keeps its stars" {
  set_time_limit(120s)
  tab = open_game()
  play_words(tab, "stare stow storm stork sticky")
  wait(1s)
  tab.click("Copy result")
  copied = tab.copied() else ""
  expect copied.starts_with("Forked Word Lightning, storm 1: ★★★ for 14 charge")
  expect copied.ends_with("/?storm=1")
  tab.click("Next storm")
  tab.click("Storm 2")
  tab.click("Storm 1, 3 stars")
  tab.click("Remove STOW")
  tab.click("Storm 1")
  expect tab.is_visible("Storm 1, 3 stars")
}

test "a link opens the storm that was published under its number" {
  set_time_limit(120s)
  tab = open_game()
  for number in [2, 17, 57, 100, 101, 150] {
    tab.visit("/?storm={number}")
    was = published.storm(number)
    expect tab.texts(css(".aim")) == was.rods
    expect charge(tab) == "{was.charge} charge left 0 of {was.charge} spent"
  }
}

test "an address that names no storm opens the first" {
  set_time_limit(120s)
  expect open_game("/?storm={each("0", "151", "thunder")}").is_visible("Storm 1")
}

test "storm 101 explains its balloons, and refuses a word that hits one" {
  set_time_limit(120s)
  tab = open_game("/?storm=101")
  expect message(tab) == "No letter may land on a balloon. Steer around them."
  tab.type("Your word", "storm")
  expect message(tab) == "STO hits a balloon." and tab.count(css(".rods .open")) == 0
  tab.press("enter")
  expect message(tab) == "STO hits a balloon." and charge(tab) == "19 charge left 0 of 19 spent"
  tab.type("Your word", "st")
  expect tab.texts(css(".open .tower")) == ["Lighthouse", "Steeple", "Castle", "Mast"]
  tab.visit("/?storm=1")
  tab.type("Your word", "storm")
  expect message(tab) == "STORM reaches the Steeple for 5 charge. Press Enter."
}

test "a player is warned when only blocked words could finish" {
  set_time_limit(120s)
  tab = open_game("/?storm=101")
  play_words(tab, "stare sticky light")
  expect charge(tab) == "5 charge left 14 of 19 spent"
  expect message(tab).ends_with("Too little charge is left to finish, so remove a word.")
  tab.type("Your word", "cloudy")
  expect message(tab) == "C hits a balloon." and tab.count(css(".wanted, .meter.short")) == 0
  tab.visit("/?storm=1")
  play_words(tab, "stare sticky light")
  expect message(tab) == "Added LIGHT for 5 charge. Fork from the bolt to reach another rod."
}

test "Enter swaps a rod's word, which lasts through a reload and can lead to three stars" {
  set_time_limit(120s)
  tab = open_game()
  play_words(tab, "storm flea")
  expect charge(tab) == "10 charge left 9 of 19 spent"
  tab.type("Your word", "stow")
  expect message(tab) == "STOW replaces FLEA on the Windmill: 4 back, 1 to pay. Press Enter."
  expect tab.count(css(".key.ready")) == 1
  tab.press("enter")
  expect message(tab)
    == "Swapped FLEA for STOW: 4 back, 1 paid. Fork from the bolt to reach another rod."
  expect tab.value("Your word") == ""
  for _ in 0..2 {
    expect words_by_place(tab) == ["Windmill STOW", "Steeple STORM"]
    expect charge(tab) == "13 charge left 6 of 19 spent"
    tab.reload()
  }

  play_words(tab, "stare stork sticky")
  expect tab.has_text(css(".victory"), "You spent 14 charge")
  tab.click("Storm 1")
  expect tab.is_visible("Storm 1, 3 stars")
}

test "the refund pays for a swap when no charge is left" {
  set_time_limit(120s)
  tab = open_game()
  play_words(tab, "storm dress bang eight")
  expect charge(tab) == "0 charge left 19 of 19 spent"
  play_words(tab, "stare")
  expect message(tab)
    == "Swapped DRESS for STARE: 5 back, 3 paid. Too little charge is left to finish, so remove a word."
  expect charge(tab) == "2 charge left 17 of 19 spent"
}

test "a swap needn't be cheaper" {
  set_time_limit(120s)
  tab = open_game()
  play_words(tab, "storm stork dress bang")
  expect charge(tab) == "4 charge left 15 of 19 spent"
  play_words(tab, "eight")
  expect message(tab).starts_with("Swapped STORK for EIGHT: 1 back, 5 paid.")
  expect words_by_place(tab)
    == ["Lighthouse DRESS", "Windmill BANG", "Steeple STORM", "Castle EIGHT"]
  expect charge(tab) == "0 charge left 19 of 19 spent"
}

test "a swap that the charge can't cover says so, and changes nothing" {
  set_time_limit(120s)
  tab = open_game()
  play_words(tab, "storm stork dress bang stormy")
  save = tab.stored(:local, "progress")
  tab.type("Your word", "eight")
  expect message(tab) == "EIGHT needs 5 charge, and you'd have 4 without STORK."
  tab.press("enter")
  expect message(tab) == "EIGHT needs 5 charge, and you'd have 4 without STORK."
  expect words_by_place(tab)
    == ["Lighthouse DRESS", "Windmill BANG", "Steeple STORM", "Castle STORK", "Stray STORMY"]
  expect charge(tab) == "3 charge left 16 of 19 spent" and tab.stored(:local, "progress") == save
}

test "a blocked word or a repeat swaps nothing, and a swap spares a word that runs through it" {
  set_time_limit(120s)
  tab = open_game("/?storm=101")
  play_words(tab, "stare sticky fort forth")
  for (word, reason) in [
    ("stow", "STO hits a balloon."),
    ("fort", "FORT is already in the bolt."),
  ] {
    play_words(tab, word)
    expect message(tab) == reason and charge(tab) == "5 charge left 14 of 19 spent"
    expect words_played(tab) == ["STARE", "FORT", "FORTH", "STICKY"]
  }

  play_words(tab, "snag")
  expect message(tab).starts_with("Swapped FORT for SNAG: 0 back, 3 paid.")
  expect words_by_place(tab)
    == ["Lighthouse STARE", "Windmill SNAG", "Steeple FORTH", "Mast STICKY"]
  expect charge(tab) == "2 charge left 17 of 19 spent"
}

test "a player who's stuck is told so, and hints lead out of it to a win" {
  set_time_limit(120s)
  tab = open_game()
  play_words(tab, "stare stow storm sticky breeze")
  expect message(tab).ends_with("Too little charge is left to finish, so remove a word.")
  tab.double_click("Hint")
  expect message(tab) == "Try removing BREEZE."
  tab.click("Remove BREEZE")
  tab.double_click("Hint")
  expect message(tab) == "STORK reaches the Castle for 1 charge. Press Enter."
  tab.press("enter")
  expect tab.has_text(css(".victory"), "You spent 14 charge and 2 hints,")
}

test "a hint is still given when its count can go no higher" {
  set_time_limit(120s)
  save = `{"latest":1,"attempts":[[1,{"words":["STORM"],"stars":3,"hints":72057594037927936}]]}`
  tab = open_save(save)
  tab.click("Hint")
  expect tab.value("Your word") == "STA" and tab.stored(:local, "progress") == save
  play_words(tab, "stare stow stork sticky")
  expect tab.has_text(css(".victory"), "You spent 14 charge and 72,057,594,037,927,936 hints,")
}
