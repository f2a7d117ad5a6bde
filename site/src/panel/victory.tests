import test_tabs { BrowserTab, css, wait }
import ../player { open_game, open_phone, play_words, press_keys, words_played }
import ../rules/progress { Attempt }
import ../saves { progress_in }

with test_tabs

fn sky_light(tab: BrowserTab) -> Int { tab.color_at(css("canvas"), 780.0, 340.0).b }

test "the fifth rod releases the flash, which fades and can be seen again" {
  set_time_limit(120s)
  tab = open_game()
  play_words(tab, "stare stow storm stork")
  wait(1500ms)
  expect sky_light(tab) < 90 and not tab.is_visible("A perfect bolt")
  play_words(tab, "sticky")
  expect tab.is_disabled("Flash again")
  wait(1500ms)
  expect sky_light(tab) > 100 and tab.is_visible("A perfect bolt")
  expect tab.name_of(css(".victory .stars")) == "3 of 3 stars"
  wait(4s)
  expect sky_light(tab) < 90
  tab.click("Flash again")
  wait(1500ms)
  expect sky_light(tab) > 100
}

test "a costly win can be improved on, and keys pressed meanwhile are ignored" {
  set_time_limit(120s)
  tab = open_game()
  play_words(tab, "stare best storm stork sticky")
  expect tab.has_text(css(".victory"), "You spent 17 charge. It can be done for 14,")
  expect tab.name_of(css(".victory .stars")) == "1 of 3 stars"
  press_keys(tab, "abc")
  tab.click("Remove BEST")
  press_keys(tab, "stow")
  tab.press("enter")
  expect tab.is_visible("A perfect bolt")
}

test "a result counts its hint, and earns a third star when a stray is removed" {
  set_time_limit(120s)
  tab = open_game()
  tab.click("Hint")
  play_words(tab, "story stare stow storm stork sticky")
  expect tab.texts(css(".victory h2")) == ["A lean bolt"]
  expect tab.has_text(css(".victory"), "You spent 15 charge and 1 hint.")
  tab.click("Copy result")
  copied = tab.copied() else ""
  expect copied.lines().first() == "Forked Word Lightning, storm 1: ★★ for 15 charge and 1 hint"
  expect tab.is_visible("Copied, with a link to this storm.")
  tab.click("Remove STORY")
  expect tab.texts(css(".victory h2")) == ["A perfect bolt"]
  expect progress_in(tab).attempt(1)
    == Attempt { words: ["STARE", "STOW", "STORM", "STORK", "STICKY"], stars: 3, hints: 1 }
}

test "the sky doesn't flash for someone who asks for less motion" {
  set_time_limit(120s)
  tab = open_game()
  tab.set_reduced_motion(true)
  play_words(tab, "stare stow storm stork sticky")
  for _ in 0..8 {
    wait(250ms)
    expect sky_light(tab) < 90
  }
}

test "storm 100 saves the stars that it shows, and leads on to the second season" {
  set_time_limit(120s)
  tab = open_game("/?storm=100")
  play_words(tab, "barn barge barb bale blob bloody")
  expect tab.has_text(css(".victory"), "You spent 15 charge. It can be done for 14,")
  expect tab.name_of(css(".victory .stars")) == "2 of 3 stars"
  tab.reload()
  tab.click("Next storm")
  tab.click("Storm 101")
  expect tab.is_visible("Storm 100, 2 stars") and tab.is_visible("Storm 1, 0 stars")
}

test "the last storm can be shared, and leads to no other" {
  set_time_limit(120s)
  tab = open_game("/?storm=150")
  play_words(tab, "decree doze dome denim donkey")
  expect tab.texts(css(".victory button")) == ["Flash again", "Copy result"]
  tab.click("Copy result")
  copied = tab.copied() else ""
  expect copied.starts_with("Forked Word Lightning, storm 150: ★★★ for 18 charge")
  expect copied.ends_with("/?storm=150")
}

test "among balloons, a win is measured against the cheapest unblocked bolt" {
  set_time_limit(120s)
  tab = open_game("/?storm=101")
  play_words(tab, "stare sticky fort forth stain")
  expect tab.has_text(css(".victory"), "You spent 16 charge. It can be done for 15,")
  expect tab.name_of(css(".victory .stars")) == "2 of 3 stars"
}

test "on a phone, a second tap on Enter doesn't undo the win" {
  set_time_limit(120s)
  tab = open_game()
  tab.resize(390, 750)
  play_words(tab, "stare stow storm stork")
  tab.type("Your word", "sticky")
  enter = tab.bounding_box("Enter")
  for _ in 0..2 {
    tab.finger_down(css("main"), enter.x + enter.width / 2.0, enter.y + enter.height / 2.0)
    tab.finger_up()
    wait(600ms)
  }

  expect words_played(tab) == ["STARE", "STOW", "STORM", "STORK", "STICKY"]
}

test "in any window, a win puts nothing that can be pressed where a key was" {
  set_time_limit(240s)
  (width, height) = each((320, 568), (390, 750), (730, 1000), (844, 390), (1280, 800))
  tab = open_phone(width, height)
  play_words(tab, "stare stow storm stork")
  keys = tab.bounding_box(css(".typing"))
  play_words(tab, "sticky")
  expect tab.bounding_boxes(css("button:enabled")).filter(it => it.overlaps(keys)) == []
}
