import json
import test_tabs { BrowserTab, css, role, wait }
import ./player { charge, message, open_game, play_words, press_keys, words_by_place, words_played }
import ./rules/progress { Attempt, Progress }
import ./rules/published
import ./saves { open_save }

with test_tabs

test "each storm keeps its own words, through a reload and a later visit" {
  set_time_limit(120s)
  tab = open_game()
  play_words(tab, "storm")
  press_keys(tab, "st")
  tab.click("Storm 1")
  tab.click("Storm 2, 0 stars")
  expect charge(tab) == "20 charge left 0 of 20 spent" and tab.value("Your word") == ""
  play_words(tab, "wheat")
  tab.reload()
  expect words_played(tab) == ["WHEAT"] and tab.address() == "/?storm=2"
  tab.visit("/")
  expect tab.is_visible("Storm 2")
  tab.visit("/?storm=1")
  expect words_played(tab) == ["STORM"]
}

test "a word, a removal and a hint are each saved under the storm that's showing" {
  set_time_limit(120s)
  tab = open_game("/?storm=2")
  play_words(tab, "wheat whey")
  tab.click("Remove WHEAT")
  tab.click("Hint")
  expect tab.stored(:local, "progress")
    == `{"latest":2,"attempts":[[2,{"words":["WHEY"],"stars":0,"hints":1}]]}`
}

test "a win can be shared, leads on to the next storm, and keeps its stars" {
  set_time_limit(120s)
  tab = open_game()
  play_words(tab, "stare stow storm stork sticky")
  wait(1s)
  tab.click("Copy result")
  copied = tab.copied() else ""
  expect copied.starts_with("Forked Word Lightning, storm 1: ★★★ for 14 charge")
  expect copied.ends_with("/?storm=1")
  tab.click("Next storm")
  tab.click("Storm 2")
  tab.click("Storm 1, 3 stars")
  tab.click("Remove STOW")
  tab.click("Storm 1")
  expect tab.is_visible("Storm 1, 3 stars")
}

test "a link opens the storm that was published under its number" {
  set_time_limit(120s)
  tab = open_game()
  for number in [2, 17, 57, 100, 101, 150] {
    tab.visit("/?storm={number}")
    was = published.storm(number)
    expect tab.texts(css(".aim")) == was.rods
    expect charge(tab) == "{was.charge} charge left 0 of {was.charge} spent"
  }
}

test "an address that names no storm opens the first" {
  set_time_limit(120s)
  expect open_game("/?storm={each("0", "151", "thunder")}").is_visible("Storm 1")
}

test "saved words that break the rules are left out" {
  set_time_limit(120s)
  tab = open_save(`{"attempts":[[1,{"words":["STORM","STORM","é","BREEZE","CLOUDY","RAIN"]}]]}`)
  expect words_played(tab) == ["STORM", "BREEZE", "CLOUDY"]
}

test "storm 101 explains its balloons, and refuses a word that hits one" {
  set_time_limit(120s)
  tab = open_game("/?storm=101")
  expect message(tab) == "No letter may land on a balloon. Steer around them."
  tab.type("Your word", "storm")
  expect message(tab) == "STO hits a balloon." and tab.count(css(".rods .open")) == 0
  tab.press("enter")
  expect message(tab) == "STO hits a balloon." and charge(tab) == "19 charge left 0 of 19 spent"
  tab.type("Your word", "st")
  expect tab.texts(css(".open .tower")) == ["Lighthouse", "Steeple", "Castle", "Mast"]
  tab.visit("/?storm=1")
  tab.type("Your word", "storm")
  expect message(tab) == "STORM reaches the Steeple for 5 charge. Press Enter."
}

test "a player is warned when only blocked words could finish" {
  set_time_limit(120s)
  tab = open_game("/?storm=101")
  play_words(tab, "stare sticky light")
  expect charge(tab) == "5 charge left 14 of 19 spent"
  expect message(tab).ends_with("Too little charge is left to finish, so remove a word.")
  tab.type("Your word", "cloudy")
  expect message(tab) == "C hits a balloon." and tab.count(css(".wanted, .meter.short")) == 0
  tab.visit("/?storm=1")
  play_words(tab, "stare sticky light")
  expect message(tab) == "Added LIGHT for 5 charge. Fork from the bolt to reach another rod."
}

test "a saved word that's blocked is left out, and isn't damage" {
  set_time_limit(120s)
  save = `{"latest":101,"attempts":[[101,{"words":["STEAD","STORM","SNAG"],"stars":0,"hints":0}],`
    + `[1,{"words":["STORM"],"stars":3,"hints":2}]]}`
  tab = open_save(save)
  expect tab.is_visible("Storm 101") and words_played(tab) == ["STEAD", "SNAG"]
  expect charge(tab) == "11 charge left 8 of 19 spent" and tab.texts(role(:alert)).join("") == ""
  tab.click("Storm 101")
  tab.click("Storm 1, 3 stars")
  expect words_played(tab) == ["STORM"]
  play_words(tab, "stare stow stork sticky")
  expect tab.has_text(css(".victory"), "You spent 14 charge and 2 hints,")
}

test "Enter swaps a rod's word, which lasts through a reload and can lead to three stars" {
  set_time_limit(120s)
  tab = open_game()
  play_words(tab, "storm flea")
  expect charge(tab) == "10 charge left 9 of 19 spent"
  tab.type("Your word", "stow")
  expect message(tab) == "STOW replaces FLEA on the Windmill: 4 back, 1 to pay. Press Enter."
  expect tab.count(css(".key.ready")) == 1
  tab.press("enter")
  expect message(tab)
    == "Swapped FLEA for STOW: 4 back, 1 paid. Fork from the bolt to reach another rod."
  expect tab.value("Your word") == ""
  for _ in 0..2 {
    expect words_by_place(tab) == ["Windmill STOW", "Steeple STORM"]
    expect charge(tab) == "13 charge left 6 of 19 spent"
    tab.reload()
  }

  play_words(tab, "stare stork sticky")
  expect tab.has_text(css(".victory"), "You spent 14 charge")
  tab.click("Storm 1")
  expect tab.is_visible("Storm 1, 3 stars")
}

test "the refund pays for a swap when no charge is left" {
  set_time_limit(120s)
  tab = open_game()
  play_words(tab, "storm dress bang eight")
  expect charge(tab) == "0 charge left 19 of 19 spent"
  play_words(tab, "stare")
  expect message(tab)
    == "Swapped DRESS for STARE: 5 back, 3 paid. Too little charge is left to finish, so remove a word."
  expect charge(tab) == "2 charge left 17 of 19 spent"
}

test "a swap needn't be cheaper" {
  set_time_limit(120s)
  tab = open_game()
  play_words(tab, "storm stork dress bang")
  expect charge(tab) == "4 charge left 15 of 19 spent"
  play_words(tab, "eight")
  expect message(tab).starts_with("Swapped STORK for EIGHT: 1 back, 5 paid.")
  expect words_by_place(tab)
    == ["Lighthouse DRESS", "Windmill BANG", "Steeple STORM", "Castle EIGHT"]
  expect charge(tab) == "0 charge left 19 of 19 spent"
}

test "a swap that the charge can't cover says so, and changes nothing" {
  set_time_limit(120s)
  tab = open_game()
  play_words(tab, "storm stork dress bang stormy")
  save = tab.stored(:local, "progress")
  tab.type("Your word", "eight")
  expect message(tab) == "EIGHT needs 5 charge, and you'd have 4 without STORK."
  tab.press("enter")
  expect message(tab) == "EIGHT needs 5 charge, and you'd have 4 without STORK."
  expect words_by_place(tab)
    == ["Lighthouse DRESS", "Windmill BANG", "Steeple STORM", "Castle STORK", "Stray STORMY"]
  expect charge(tab) == "3 charge left 16 of 19 spent" and tab.stored(:local, "progress") == save
}

test "a blocked word or a repeat swaps nothing, and a swap spares a word that runs through it" {
  set_time_limit(120s)
  tab = open_game("/?storm=101")
  play_words(tab, "stare sticky fort forth")
  for (word, reason) in [
    ("stow", "STO hits a balloon."),
    ("fort", "FORT is already in the bolt."),
  ] {
    play_words(tab, word)
    expect message(tab) == reason and charge(tab) == "5 charge left 14 of 19 spent"
    expect words_played(tab) == ["STARE", "FORT", "FORTH", "STICKY"]
  }

  play_words(tab, "snag")
  expect message(tab).starts_with("Swapped FORT for SNAG: 0 back, 3 paid.")
  expect words_by_place(tab)
    == ["Lighthouse STARE", "Windmill SNAG", "Steeple FORTH", "Mast STICKY"]
  expect charge(tab) == "2 charge left 17 of 19 spent"
}

test "two tabs grow the same bolt, and draw on the same charge" {
  set_time_limit(120s)
  (first, second) = (open_game(), open_game())
  second.type("Your word", "rain")
  play_words(first, "storm breeze cloudy")
  second.press("enter")
  play_words(second, "stork")
  expect words_played(first) == ["STORM", "STORK", "BREEZE", "CLOUDY"]
  expect charge(second) == "1 charge left 18 of 19 spent"
}

// Saves the first storm's words as another tab would, while this one is frozen and doesn't hear.
fn save_unheard(tab: BrowserTab, words: [Text]) {
  var elsewhere = Progress {}
  elsewhere.attempts[1] = Attempt { words }
  tab.store(:local, "progress", json.encode(elsewhere), is_heard: false)
}

test "a tab that missed another's words doesn't erase them with its own" {
  set_time_limit(120s)
  tab = open_game()
  save_unheard(tab, ["STORM", "STORK"])
  play_words(tab, "stow")
  tab.reload()
  expect words_played(tab) == ["STOW", "STORM", "STORK"]
}

test "a tab that missed another's words quotes, refuses and removes by what's saved" {
  set_time_limit(120s)
  tab = open_game()
  save_unheard(tab, ["STORM"])
  play_words(tab, "stow")
  expect message(tab).starts_with("Added STOW for 1 charge.")
  save_unheard(tab, ["STORM", "STOW", "STORK"])
  tab.click("Remove STORM")
  expect message(tab).starts_with("Removed STORM, and got 1 charge back.")
  expect words_played(tab) == ["STOW", "STORK"]
  save_unheard(tab, ["STORM", "BREEZE", "CLOUDY"])
  play_words(tab, "rain")
  expect message(tab) == "RAIN needs 4 charge, and you have 2."
}

test "a tab that missed another's word shows it before swapping it out" {
  set_time_limit(120s)
  tab = open_game()
  play_words(tab, each("storm", "storm bang"))
  save_unheard(tab, ["STORM", "FLEA"])
  save = tab.stored(:local, "progress")
  play_words(tab, "stow")
  expect message(tab) == "STOW replaces FLEA on the Windmill: 4 back, 1 to pay. Press Enter."
  expect tab.count(css(".key.ready")) == 1 and tab.stored(:local, "progress") == save
  tab.press("enter")
  expect words_by_place(tab) == ["Windmill STOW", "Steeple STORM"]
}

test "a tab that missed another's moves swaps, or just adds, by what's saved" {
  set_time_limit(120s)
  tab = open_game()
  play_words(tab, "flea")
  save_unheard(tab, ["FLEA", "STORM"])
  play_words(tab, "stow")
  expect message(tab).starts_with("Swapped FLEA for STOW: 4 back, 1 paid.")
  save_unheard(tab, ["STORM"])
  play_words(tab, "bang")
  expect message(tab).starts_with("Added BANG for 4 charge.")
  expect words_by_place(tab) == ["Windmill BANG", "Steeple STORM"]
}

test "the game goes on when nothing can be saved" {
  set_time_limit(120s)
  tab = open_game()
  tab.set_storage_full(true)
  play_words(tab, "storm stork")
  expect words_played(tab) == ["STORM", "STORK"]
}

test "a player who's stuck is told so, and hints lead out of it to a win" {
  set_time_limit(120s)
  tab = open_game()
  play_words(tab, "stare stow storm sticky breeze")
  expect message(tab).ends_with("Too little charge is left to finish, so remove a word.")
  tab.double_click("Hint")
  expect message(tab) == "Try removing BREEZE."
  tab.click("Remove BREEZE")
  tab.double_click("Hint")
  expect message(tab) == "STORK reaches the Castle for 1 charge. Press Enter."
  tab.press("enter")
  expect tab.has_text(css(".victory"), "You spent 14 charge and 2 hints,")
}

test "a hint is still given when its count can go no higher" {
  set_time_limit(120s)
  save = `{"latest":1,"attempts":[[1,{"words":["STORM"],"stars":3,"hints":72057594037927936}]]}`
  tab = open_save(save)
  tab.click("Hint")
  expect tab.value("Your word") == "STA" and tab.stored(:local, "progress") == save
  play_words(tab, "stare stow stork sticky")
  expect tab.has_text(css(".victory"), "You spent 14 charge and 72,057,594,037,927,936 hints,")
}

test "muting is remembered, and Enter still adds a word that's typed afterward" {
  set_time_limit(120s)
  tab = open_game()
  tab.click("Mute")
  press_keys(tab, "stow")
  tab.press("enter")
  tab.reload()
  expect tab.attribute("Mute", "aria-pressed") == "true" and words_played(tab) == ["STOW"]
}
