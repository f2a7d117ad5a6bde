import json
import random
import test_tabs { BrowserTab, css, role, wait }
import ./player { charge, message, open_game, open_phone, play_words, words_played }
import ./rules/progress { Attempt, Progress }
import ./saves { open_save, save_of }

with test_tabs

const some_lost = "Some of your saved progress couldn't be read."
const all_lost = "Your saved progress couldn't be read at all."
const not_saved = "Your changes couldn't be saved on this device."

const four_stars = `{"latest":1,"attempts":[`
  + `[1,{"words":["STARE","STOW","STORM","STORK","STICKY"],"stars":3,"hints":0}],`
  + `[2,{"words":["WHEY"],"stars":4,"hints":1}],`
  + `[3,{"words":["BRACE"],"stars":0,"hints":2}]]}`

const cut_short = `{"latest":2,"attem`

// What a screen reader is told without asking.
fn alert(tab: BrowserTab) -> Text { tab.texts(role(:alert)).join("") }

test "one damaged entry starts afresh, and the other storms are kept" {
  set_time_limit(120s)
  tab = open_save(four_stars)
  expect tab.is_visible("Storm 1") and tab.count(css(".victory")) == 1
  expect alert(tab) == some_lost
  tab.click("Storm 1")
  tab.click("Storm 2, 0 stars")
  expect words_played(tab).is_empty()
  play_words(tab, "wheat")
  tab.reload()
  expect alert(tab) == "" and words_played(tab) == ["WHEAT"]
  expect tab.stored(:local, "progress.unread") == four_stars
  expect tab.stored(:local, "progress")
    == `{"latest":2,"attempts":[`
      + `[1,{"words":["STARE","STOW","STORM","STORK","STICKY"],"stars":3,"hints":0}],`
      + `[3,{"words":["BRACE"],"stars":0,"hints":2}],`
      + `[2,{"words":["WHEAT"],"stars":0,"hints":0}]]}`
}

test "a latest storm that can't be read is the first, and the entries are kept" {
  set_time_limit(120s)
  tab = open_save(`{"latest":151,"attempts":[7,[1,{"words":["STORM"],"stars":3,"hints":0}]]}`)
  expect words_played(tab) == ["STORM"] and charge(tab) == "14 charge left 5 of 19 spent"
  expect alert(tab) == some_lost
  tab.click("Storm 1")
  expect tab.is_visible("Storm 1, 3 stars")
}

test "a save that's cut short starts afresh, and its text is kept" {
  set_time_limit(120s)
  tab = open_save(cut_short)
  expect tab.is_visible("Storm 1") and words_played(tab).is_empty()
  expect alert(tab) == all_lost
  play_words(tab, "storm")
  expect alert(tab) == "" and tab.stored(:local, "progress.unread") == cut_short
}

const two_storms = `{"latest":2,"attempts":[`
  + `[1,{"words":["STARE","STOW","STORM","STORK","STICKY"],"stars":3,"hints":0}],`
  + `[2,{"words":["WHEY"],"stars":2,"hints":1}]]}`

test "a misspelled list of entries is announced, and its text is kept" {
  set_time_limit(120s)
  text = two_storms.replace("attempts", "attemptz")
  tab = open_save(text)
  expect tab.is_visible("Storm 2") and words_played(tab).is_empty() and alert(tab) == some_lost
  play_words(tab, "wheat")
  expect alert(tab) == "" and tab.stored(:local, "progress.unread") == text
  expect progress_in(tab).attempts.values() == [Attempt { words: ["WHEAT"] }]
}

test "an entry with a misspelled name, or a number that's no storm's, starts afresh with a warning" {
  set_time_limit(120s)
  (right, wrong) = each((`[1,{"words"`, `[1,{"wordz"`), (`stars":3`, `starz":3`), ("[1,", "[901,"))
  text = two_storms.replace(right, wrong)
  tab = open_save(text)
  expect words_played(tab) == ["WHEY"] and alert(tab) == some_lost
  tab.click("Storm 2")
  expect tab.is_visible("Storm 2, 2 stars")
  tab.click("Storm 1, 0 stars")
  expect words_played(tab).is_empty() and tab.stored(:local, "progress.unread") == text
  expect progress_in(tab).attempts.values() == [Attempt { words: ["WHEY"], stars: 2, hints: 1 }]
}

test "an unlisted word is announced, and loses only itself" {
  set_time_limit(120s)
  text = two_storms.replace("STOW", "STOV")
  tab = open_save(text, "/?storm=1")
  expect words_played(tab) == ["STARE", "STORM", "STORK", "STICKY"] and alert(tab) == some_lost
  expect charge(tab) == "6 charge left 13 of 19 spent"
  tab.click("Storm 1")
  tab.click("Storm 1, 3 stars")
  play_words(tab, "stow")
  expect tab.count(css(".victory")) == 1 and tab.stored(:local, "progress.unread") == text
}

test "a blocked word and a field that's left out get no warning" {
  set_time_limit(120s)
  tab = open_save(`{"latest":101,"attempts":[[101,{"words":["STORM","STARE"]}]]}`)
  expect words_played(tab) == ["STARE"] and alert(tab) == ""
  play_words(tab, "snag")
  expect tab.stored_keys(:local) == ["progress"]
}

test "a first visit and a sound save get no warning" {
  set_time_limit(120s)
  tab = open_game()
  expect alert(tab) == ""
  play_words(tab, "storm")
  tab.reload()
  expect alert(tab) == "" and tab.stored_keys(:local) == ["progress"]
}

fn progress_in(tab: BrowserTab) -> Progress {
  json.decode<Progress>(tab.stored(:local, "progress") else panic("nothing is saved"))
}

test "whichever part of whichever entry is damaged, just that entry is lost" {
  set_time_limit(240s)
  tab = open_game()
  attempt = Attempt { words: ["WHEY"], stars: 2, hints: 9 }
  for damaged in 3..=5 {
    entry = json.encode((damaged, attempt))
    for part in [entry, "{damaged}", json.encode(attempt), `["WHEY"]`, `"WHEY"`, "2", "9"] {
      for junk in ["-1.5", "[true]"] {
        text = save_of([3, 4, 5].map(number => json.encode((number, attempt))))
          .replace(entry, entry.replace(part, junk))
        tab.store(:local, "progress.unread", none)
        tab.store(:local, "progress", text)
        play_words(tab, "storm")
        for number in 3..=5 {
          expect progress_in(tab).attempt(number)
            == if number == damaged { Attempt {} } else { attempt }
        }

        expect tab.stored(:local, "progress.unread") == text
      }
    }
  }
}

type Arrival = at_load | heard | unheard
type Move = word | removal | hint | other_storm

test "no move loses a sound entry, however the tab came by the damaged save" {
  set_time_limit(240s)
  tab = open_game()
  for arrival in Arrival.all {
    for move in Move.all {
      tab.store(:local, "progress", none)
      tab.store(:local, "progress.unread", none)
      tab.visit("/")
      play_words(tab, "storm")
      third = Attempt { words: ["BRACE"], stars: 1, hints: 2 }
      text = save_of([`[1,{"words":["STORM","STOW"],"stars":2}]`, "7", json.encode((3, third))])
      tab.store(:local, "progress", text, is_heard: arrival == :heard)
      if arrival == :at_load { tab.reload() }
      if arrival != :unheard {
        expect alert(tab) == some_lost and words_played(tab) == ["STOW", "STORM"]
      }

      var first = Attempt { words: ["STORM", "STOW"], stars: 2 }
      match move {
        :word => {
          play_words(tab, "stork")
          first.words.push("STORK")
        }
        :removal => {
          tab.click("Remove STORM")
          first.words = ["STOW"]
        }
        :hint => {
          tab.click("Hint")
          first.hints = 1
        }
        :other_storm => {
          tab.click("Storm 1")
          tab.click("Storm 2, 0 stars")
        }
      }

      expect progress_in(tab).attempt(1) == first and progress_in(tab).attempt(3) == third
      expect alert(tab) == "" and tab.stored(:local, "progress.unread") == text
    }
  }
}

test "a damaged save opens on its latest storm, unless a link names another" {
  set_time_limit(120s)
  tab = open_save(four_stars.replace(`"latest":1`, `"latest":3`))
  expect tab.is_visible("Storm 3") and words_played(tab) == ["BRACE"]
  tab.visit("/?storm=2")
  expect tab.is_visible("Storm 2")
  tab.store(:local, "progress", four_stars.replace(`"latest":1`, `"latest":0`))
  tab.visit("/?storm=3")
  expect words_played(tab) == ["BRACE"] and alert(tab) == some_lost
}

test "a damaged save and its warning stay until a move is saved, and play goes on meanwhile" {
  set_time_limit(120s)
  tab = open_save(four_stars, "/?storm=2")
  play_words(tab, "zzzz")
  expect alert(tab) == some_lost and tab.stored(:local, "progress") == four_stars
  tab.set_storage_full(true)
  play_words(tab, "wheat whey")
  expect tab.is_visible(some_lost) and tab.stored(:local, "progress") == four_stars
  tab.set_storage_full(false)
  play_words(tab, "wade")
  expect progress_in(tab).attempt(2).words == ["WHEAT", "WHEY", "WADE"]
  expect progress_in(tab).attempt(1).stars == 3
  expect not tab.is_visible(some_lost) and tab.stored(:local, "progress.unread") == four_stars
}

test "two tabs that opened a damaged save go on with one bolt" {
  set_time_limit(120s)
  (first, second) = (open_save(four_stars, "/?storm=2"), open_game("/?storm=2"))
  second.type("Your word", "whey")
  play_words(first, "wheat")
  expect alert(second) == ""
  second.press("enter")
  expect progress_in(first).attempt(2).words == ["WHEAT", "WHEY"]
  expect first.stored_keys(:local) == ["progress", "progress.unread"]
}

test "a word that damage took can be played again, and a second damage spares the first's text" {
  set_time_limit(120s)
  tab = open_save(cut_short)
  play_words(tab, "storm")
  tab.store(:local, "progress", save_of(["7"]))
  expect words_played(tab).is_empty() and not message(tab).starts_with("Added")
  play_words(tab, "storm")
  expect progress_in(tab).attempt(1).words == ["STORM"] and message(tab).starts_with("Added")
  expect tab.stored(:local, "progress.unread") == cut_short
  expect tab.stored(:local, "progress.unread.2") == save_of(["7"])
}

test "a tab that's open when the save is cut short goes on with what it had" {
  set_time_limit(120s)
  tab = open_game()
  play_words(tab, "storm")
  tab.store(:local, "progress", cut_short)
  expect alert(tab) == all_lost
  play_words(tab, "stork")
  expect progress_in(tab).attempt(1).words == ["STORM", "STORK"]
  expect tab.stored(:local, "progress.unread") == cut_short
}

test "a damaged text that there's no room to copy isn't saved over" {
  set_time_limit(120s)

  // A site has room for about 5 MB.
  text = four_stars.replace("WHEY", "W".repeat(3_000_000))
  tab = open_save(text, "/?storm=3")
  play_words(tab, "brave")
  expect words_played(tab).sorted() == ["BRACE", "BRAVE"]
  expect tab.stored(:local, "progress")?.size == text.size
}

test "on a phone, the warning fits in the sky, and no key moves when it goes" {
  set_time_limit(120s)
  tab = open_save(four_stars, "/?storm=3")
  tab.resize(360, 660)
  (warning, sky) = (tab.bounding_box(role(:alert)), tab.bounding_box(css("canvas")))
  expect warning.y + warning.height <= sky.height and not tab.overflows_horizontally(css("html"))
  enter = tab.bounding_box("Enter")
  tab.click("Hint")
  expect alert(tab) == "" and tab.bounding_box("Enter") == enter
}

fn tap_in(tab: BrowserTab, word: Str) {
  for letter in word.chars { tab.tap(css(".key b", text: "{letter}")) }
  tab.tap("Enter")
}

test "on a phone, the notice of a failed save stays through a win, and goes once that's saved" {
  set_time_limit(120s)
  tab = open_phone(390, 800, "/?storm=1")
  play_words(tab, "storm")
  tab.set_storage_full(true)
  play_words(tab, "stow")
  expect tab.is_visible(not_saved)
  for word in ["STORK", "STARE", "STICKY"] { tap_in(tab, word) }
  wait(1s)
  expect tab.count(css(".victory")) == 1 and alert(tab) == not_saved
  tab.set_storage_full(false)
  tab.tap("Next storm")
  expect alert(tab) == ""
  tab.reload()
  tab.tap("Storm 2")
  tab.tap("Storm 1, 3 stars")
  expect words_played(tab) == ["STARE", "STOW", "STORM", "STORK", "STICKY"]
}

type Change = word | swap | removal | hint | other_storm | mute

test "whatever can't be saved, the page says so until a later move saves it" {
  set_time_limit(240s)
  tab = open_game()
  for change in Change.all {
    tab.store(:local, "progress", save_of([`[1,{"words":["STORM","FLEA"]}]`]))
    tab.visit("/")
    tab.set_storage_full(true)
    match change {
      :word => play_words(tab, "stork")
      :swap => play_words(tab, "stow")
      :removal => tab.click("Remove FLEA")
      :hint => tab.click("Hint")
      :other_storm => {
        tab.click("Storm 1")
        tab.click("Storm 2, 0 stars")
      }
      :mute => tab.click("Mute")
    }

    // Neither a refused word nor Escape gets rid of it.
    play_words(tab, "zzzz")
    tab.press("escape")
    expect alert(tab) == not_saved
    tab.set_storage_full(false)
    play_words(tab, "star")
    expect alert(tab) == ""
    shown = words_played(tab)
    tab.visit("/")
    expect words_played(tab) == shown
    expect progress_in(tab).attempt(1).hints == Int(change == :hint)
    expect tab.attribute("Mute", "aria-pressed") == "{change == :mute}"
  }
}

test "at any size, in play or on a win, the warnings show and cover no control, nor each other" {
  set_time_limit(240s)
  (save, warnings) = each((save_of([]), not_saved), (save_of(["7"]), some_lost + not_saved))
  tab = open_save(save)
  tab.set_storage_full(true)
  for words in ["star stare stow storm stork", "sticky"] {
    play_words(tab, words)
    wait(1s)
    for (width, height) in [
      (320, 568), (360, 660), (390, 800), (800, 390), (1280, 540), (1280, 800),
    ] {
      tab.resize(width, height)
      (boxes, controls) =
        (tab.bounding_boxes(role(:alert)), tab.bounding_boxes(css("button, input")))
      for i, box in boxes {
        expect 0.0 <= box.x < box.x + box.width <= F64(width)
        expect 0.0 <= box.y < box.y + box.height <= F64(height)
        expect (controls + boxes[..i]).filter(other => other.overlaps(box)) == []
      }

      expect alert(tab) == warnings
    }
  }
}

// Its first storm has STORM, which is saved, and STOW, which isn't. There's room again.
fn tab_with_an_unsaved_word() -> BrowserTab {
  tab = open_game("/?storm=1")
  play_words(tab, "storm")
  tab.set_storage_full(true)
  play_words(tab, "stow")
  tab.set_storage_full(false)
  tab
}

test "once there's room, a tab saves its earlier moves too, and keeps another tab's storm" {
  set_time_limit(120s)
  first = tab_with_an_unsaved_word()
  play_words(open_game("/?storm=2"), "wheat")
  expect alert(first) == not_saved
  play_words(first, "stork")
  expect alert(first) == ""
  play_words(first, "stare sticky")
  first.reload()
  expect first.has_text(css(".victory"), "You spent 14 charge")
  first.click("Storm 1")
  expect first.is_visible("Storm 1, 3 stars")
  first.click("Storm 2, 0 stars")
  expect words_played(first) == ["WHEAT"]
}

test "if another tab has changed the same storm, play goes on from the saved words" {
  set_time_limit(120s)
  (first, second) = (tab_with_an_unsaved_word(), open_game("/?storm=1"))
  play_words(second, "stare")
  play_words(first, "stork")
  for _ in 0..2 {
    for tab in [first, second] {
      expect words_played(tab) == ["STARE", "STORM", "STORK"] and alert(tab) == ""
      expect charge(tab) == "10 charge left 9 of 19 spent"
      tab.reload()
    }
  }
}

// What a tab ought to hold: the storm that it shows, and its version of each that it couldn't save.
data PlainTab { number: Int = 1, unsaved: Map<Int, Attempt> = Map() }

// No two of these end on one spot, so none asks for a swap.
const few_words: List<Text> = ["STAY", "STAB", "STEM"]

// Plays or removes a word, takes a hint or goes to the other storm, in the page and in the model.
fn make_move(tab: BrowserTab, edit model: PlainTab, saved: Progress, pick: Int) {
  number = model.number
  var attempt = model.unsaved.get(number) else saved.attempt(number)
  if few_words.get(pick) is some(word) {
    if attempt.words.has(word) {
      tab.click("Remove {word}")
      attempt.words.retain(other => other != word)
    } else {
      play_words(tab, word)
      attempt.words.push(word)
    }
  } else if pick == few_words.size {
    tab.click("Hint")
    tab.press("escape")
    attempt.hints += 1
  } else {
    model.number = 3 - number
    tab.click("Storm {number}")
    tab.click("Storm {model.number}, 0 stars")
  }

  model.unsaved[number] = attempt
}

test "as two tabs play and storage fills and empties, every move is saved or is said not to be" {
  set_time_limit(240s)
  var dice = random.new(each(1, 2))
  tabs = [open_game("/?storm=1"), open_game("/?storm=1")]
  var models = [PlainTab {}, PlainTab {}], saved = Progress {}
  tabs[0].store(:local, "progress", json.encode(saved))
  for _ in 0..30 {
    (mover, is_full) = (dice.below(2), dice.below(2) == 0)
    tabs[mover].set_storage_full(is_full)
    make_move(tabs[mover], edit models[mover], saved, dice.below(few_words.size + 2))
    if not is_full {
      for number, attempt in replace(edit models[mover].unsaved, Map()) {
        if attempt == saved.attempt(number) { continue }
        saved.attempts[number] = attempt
        if edit models[1 - mover].unsaved.get(number) is some(rival) {
          rival = Attempt { words: attempt.words, hints: max(rival.hints, attempt.hints) }
        }
      }

      expect alert(tabs[mover]) == ""
    }

    expect [1, 2].all(number => progress_in(tabs[0]).attempt(number) == saved.attempt(number))
    for i, edit model in models {
      model.unsaved.retain((number, attempt) => attempt != saved.attempt(number))
      shown = model.unsaved.get(model.number) else saved.attempt(model.number)
      expect words_played(tabs[i]).sorted() == shown.words.sorted()
      expect model.unsaved.is_empty() or alert(tabs[i]) == not_saved
    }
  }
}

test "unsaved moves are saved, whatever has become of the save and whether or not the tab heard" {
  set_time_limit(240s)
  is_heard = each(true, false)
  tab = open_game()
  second = `[2,{"words":["WHEAT"]}]`
  for (text, in_second) in [
    (some(save_of([`[1,{"words":["STORM"]}]`, second])), 1),
    (some(save_of([`[1,{"stars":4}]`, second])), 1),
    (some("{cut_short}"), 0),
    (none, 0),
  ] {
    tab.store(:local, "progress", save_of([`[1,{"words":["STORM"]}]`]))
    tab.set_storage_full(true)
    play_words(tab, "stow")
    tab.set_storage_full(false)
    tab.store(:local, "progress", text, is_heard: is_heard)
    play_words(tab, "stork")
    expect progress_in(tab).attempt(1).words == ["STORM", "STOW", "STORK"] and alert(tab) == ""
    expect progress_in(tab).attempt(2).words.size == in_second
  }

  expect tab.stored(:local, "progress.unread.2") == cut_short
}
