// What the page tests do and read, in a player's terms.
import test_tabs { BrowserTab, css, open_blank_tab, open_tab, role }

pub fn open_game(address: Str = "/") -> BrowserTab {
  tab = open_tab(address)
  tab.set_frame_rate(4)
  tab
}

pub fn open_phone(width: Int, height: Int, address: Str = "/") -> BrowserTab {
  tab = open_blank_tab()
  tab.add_touch_screen()
  tab.resize(width, height)
  tab.visit(address)
  tab.set_frame_rate(4)
  tab
}

pub fn press_keys(tab: BrowserTab, letters: Str) {
  for letter in letters.chars { tab.press("{letter}") }
}

pub fn play_words(tab: BrowserTab, words: Str) {
  for word in words.words() {
    tab.type("Your word", word)
    tab.press("enter")
  }
}

pub fn message(tab: BrowserTab) -> Text { tab.texts(css(".message")).join("") }

// What a screen reader is told without asking.
pub fn alert(tab: BrowserTab) -> Text { tab.texts(role(:alert)).join("") }

pub fn charge(tab: BrowserTab) -> Text { tab.texts(css(".meter p")).join("") }

pub fn words_played(tab: BrowserTab) -> List<Text> {
  tab.texts(css("button.tiles")).map(tiles => tiles.replace(" ", ""))
}

// Each rod that has a word, as "Castle STORK", and then each stray, as "Stray STAR".
pub fn words_by_place(tab: BrowserTab) -> List<Text> {
  places = tab.texts(css(".struck .tower, .stray .tower"))
  var found = List<Text>()
  for i, word in words_played(tab) { found.push("{places[i]} {word}") }
  found
}

pub fn click_sky(tab: BrowserTab, x: F64, y: F64) {
  tab.point_at(css("canvas"), x, y)
  tab.pointer_down()
  tab.pointer_up()
}
