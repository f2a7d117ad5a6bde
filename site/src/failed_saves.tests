// One tab's moves while the storage is full, and once there's room again.
import test_tabs { BrowserTab, css, role, wait }
import ./player { alert, open_game, open_phone, play_words, words_played }
import ./saves { cut_short, not_saved, open_save, progress_in, save_of, some_lost }

with test_tabs

fn tap_in(tab: BrowserTab, word: Str) {
  for letter in word.chars { tab.tap(css(".key b", text: "{letter}")) }
  tab.tap("Enter")
}

test "on a phone, the notice of a failed save stays through a win, and goes once that's saved" {
  set_time_limit(120s)
  tab = open_phone(390, 800, "/?storm=1")
  play_words(tab, "storm")
  tab.set_storage_full(true)
  play_words(tab, "stow")
  expect tab.is_visible(not_saved)
  for word in ["STORK", "STARE", "STICKY"] { tap_in(tab, word) }
  wait(1s)
  expect tab.count(css(".victory")) == 1 and alert(tab) == not_saved
  tab.set_storage_full(false)
  tab.tap("Next storm")
  expect alert(tab) == ""
  tab.reload()
  tab.tap("Storm 2")
  tab.tap("Storm 1, 3 stars")
  expect words_played(tab) == ["STARE", "STOW", "STORM", "STORK", "STICKY"]
}

type Change = word | swap | removal | hint | other_storm | mute

test "whatever can't be saved, the page says so until a later move saves it" {
  set_time_limit(240s)
  tab = open_game()
  for change in Change.all {
    tab.store(:local, "progress", save_of([`[1,{"words":["STORM","FLEA"]}]`]))
    tab.visit("/")
    tab.set_storage_full(true)
    match change {
      :word => play_words(tab, "stork")
      :swap => play_words(tab, "stow")
      :removal => tab.click("Remove FLEA")
      :hint => tab.click("Hint")
      :other_storm => {
        tab.click("Storm 1")
        tab.click("Storm 2, 0 stars")
      }
      :mute => tab.click("Mute")
    }

    // Neither a refused word nor Escape gets rid of it.
    play_words(tab, "zzzz")
    tab.press("escape")
    expect alert(tab) == not_saved
    tab.set_storage_full(false)
    play_words(tab, "star")
    expect alert(tab) == ""
    shown = words_played(tab)
    tab.visit("/")
    expect words_played(tab) == shown
    expect progress_in(tab).attempt(1).hints == Int(change == :hint)
    expect tab.attribute("Mute", "aria-pressed") == "{change == :mute}"
  }
}

test "at any size, in play or on a win, the warnings show and cover no control, nor each other" {
  set_time_limit(240s)
  (save, warnings) = each((save_of([]), not_saved), (save_of(["7"]), some_lost + not_saved))
  tab = open_save(save)
  tab.set_storage_full(true)
  for words in ["star stare stow storm stork", "sticky"] {
    play_words(tab, words)
    wait(1s)
    for (width, height) in [
      (320, 568), (360, 660), (390, 800), (800, 390), (1280, 540), (1280, 800),
    ] {
      tab.resize(width, height)
      (boxes, controls) =
        (tab.bounding_boxes(role(:alert)), tab.bounding_boxes(css("button, input")))
      for i, box in boxes {
        expect 0.0 <= box.x < box.x + box.width <= F64(width)
        expect 0.0 <= box.y < box.y + box.height <= F64(height)
        expect (controls + boxes[..i]).filter(other => other.overlaps(box)) == []
      }

      expect alert(tab) == warnings
    }
  }
}

test "unsaved moves are saved, whatever has become of the save and whether or not the tab heard" {
  set_time_limit(240s)
  is_heard = each(true, false)
  tab = open_game()
  second = `[2,{"words":["WHEAT"]}]`
  for (text, in_second) in [
    (some(save_of([`[1,{"words":["STORM"]}]`, second])), 1),
    (some(save_of([`[1,{"stars":4}]`, second])), 1),
    (some("{cut_short}"), 0),
    (none, 0),
  ] {
    tab.store(:local, "progress", save_of([`[1,{"words":["STORM"]}]`]))
    tab.set_storage_full(true)
    play_words(tab, "stow")
    tab.set_storage_full(false)
    tab.store(:local, "progress", text, is_heard: is_heard)
    play_words(tab, "stork")
    expect progress_in(tab).attempt(1).words == ["STORM", "STOW", "STORK"] and alert(tab) == ""
    expect progress_in(tab).attempt(2).words.size == in_second
  }

  expect tab.stored(:local, "progress.unread.2") == cut_short
}
