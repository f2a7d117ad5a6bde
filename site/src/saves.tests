// What the tests of saving share: the page's warnings, and ways to write and read the storage
// behind its back.
import json
import test_tabs { BrowserTab }
import ./player { open_game }
import ./rules/progress { Attempt, Progress }

pub const some_lost = "Some of your saved progress couldn't be read."
pub const all_lost = "Your saved progress couldn't be read at all."
pub const not_saved = "Your changes couldn't be saved on this device."

// The second entry is damaged, since no storm earns four stars.
pub const four_stars = `{"latest":1,"attempts":[`
  + `[1,{"words":["STARE","STOW","STORM","STORK","STICKY"],"stars":3,"hints":0}],`
  + `[2,{"words":["WHEY"],"stars":4,"hints":1}],`
  + `[3,{"words":["BRACE"],"stars":0,"hints":2}]]}`

pub const cut_short = `{"latest":2,"attem`

pub fn open_save(text: Str, address: Str = "/") -> BrowserTab {
  tab = open_game()
  tab.store(:local, "progress", text)
  tab.visit(address)
  tab
}

pub fn save_of(entries: [Text]) -> Text { `{"latest":1,"attempts":[` + entries.join(",") + "]}" }

pub fn progress_in(tab: BrowserTab) -> Progress {
  json.decode<Progress>(tab.stored(:local, "progress") else panic("nothing is saved"))
}

// Saves the first storm's words as another tab would, while this one is frozen and doesn't hear.
pub fn save_unheard(tab: BrowserTab, words: [Text]) {
  var elsewhere = Progress {}
  elsewhere.attempts[1] = Attempt { words }
  tab.store(:local, "progress", json.encode(elsewhere), is_heard: false)
}
