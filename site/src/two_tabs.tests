// Tabs that share one save, also when it's damaged or one of them couldn't save.
import json
import random
import test_tabs { BrowserTab, css }
import ./player { alert, charge, message, open_game, play_words, words_by_place, words_played }
import ./rules/progress { Attempt, Progress }
import ./saves { four_stars, not_saved, open_save, progress_in, save_unheard }

with test_tabs

test "two tabs grow the same bolt, and draw on the same charge" {
  set_time_limit(120s)
  (first, second) = (open_game(), open_game())
  second.type("Your word", "rain")
  play_words(first, "storm breeze cloudy")
  second.press("enter")
  play_words(second, "stork")
  expect words_played(first) == ["STORM", "STORK", "BREEZE", "CLOUDY"]
  expect charge(second) == "1 charge left 18 of 19 spent"
}

test "a tab that missed another's words doesn't erase them with its own" {
  set_time_limit(120s)
  tab = open_game()
  save_unheard(tab, ["STORM", "STORK"])
  play_words(tab, "stow")
  tab.reload()
  expect words_played(tab) == ["STOW", "STORM", "STORK"]
}

test "a tab that missed another's words quotes, refuses and removes by what's saved" {
  set_time_limit(120s)
  tab = open_game()
  save_unheard(tab, ["STORM"])
  play_words(tab, "stow")
  expect message(tab).starts_with("Added STOW for 1 charge.")
  save_unheard(tab, ["STORM", "STOW", "STORK"])
  tab.click("Remove STORM")
  expect message(tab).starts_with("Removed STORM, and got 1 charge back.")
  expect words_played(tab) == ["STOW", "STORK"]
  save_unheard(tab, ["STORM", "BREEZE", "CLOUDY"])
  play_words(tab, "rain")
  expect message(tab) == "RAIN needs 4 charge, and you have 2."
}

test "a tab that missed another's word shows it before swapping it out" {
  set_time_limit(120s)
  tab = open_game()
  play_words(tab, each("storm", "storm bang"))
  save_unheard(tab, ["STORM", "FLEA"])
  save = tab.stored(:local, "progress")
  play_words(tab, "stow")
  expect message(tab) == "STOW replaces FLEA on the Windmill: 4 back, 1 to pay. Press Enter."
  expect tab.count(css(".key.ready")) == 1 and tab.stored(:local, "progress") == save
  tab.press("enter")
  expect words_by_place(tab) == ["Windmill STOW", "Steeple STORM"]
}

test "a word that another tab swapped out unheard is offered as a swap, and then saved" {
  set_time_limit(120s)
  tab = open_game()
  play_words(tab, "stow")
  save_unheard(tab, ["FLEA"])
  play_words(tab, "stow")
  expect message(tab) == "STOW replaces FLEA on the Windmill: 4 back, 4 to pay. Press Enter."
  tab.press("enter")
  expect alert(tab) == ""
  tab.reload()
  expect words_played(tab) == ["STOW"]
}

test "a tab that missed another's moves swaps, or just adds, by what's saved" {
  set_time_limit(120s)
  tab = open_game()
  play_words(tab, "flea")
  save_unheard(tab, ["FLEA", "STORM"])
  play_words(tab, "stow")
  expect message(tab).starts_with("Swapped FLEA for STOW: 4 back, 1 paid.")
  save_unheard(tab, ["STORM"])
  play_words(tab, "bang")
  expect message(tab).starts_with("Added BANG for 4 charge.")
  expect words_by_place(tab) == ["Windmill BANG", "Steeple STORM"]
}

test "two tabs that opened a damaged save go on with one bolt" {
  set_time_limit(120s)
  (first, second) = (open_save(four_stars, "/?storm=2"), open_game("/?storm=2"))
  second.type("Your word", "whey")
  play_words(first, "wheat")
  expect alert(second) == ""
  second.press("enter")
  expect progress_in(first).attempt(2).words == ["WHEAT", "WHEY"]
  expect first.stored_keys(:local) == ["progress", "progress.unread"]
}

// Its first storm has STORM, which is saved, and STOW, which isn't. There's room again.
fn tab_with_an_unsaved_word() -> BrowserTab {
  tab = open_game("/?storm=1")
  play_words(tab, "storm")
  tab.set_storage_full(true)
  play_words(tab, "stow")
  tab.set_storage_full(false)
  tab
}

test "once there's room, a tab saves its earlier moves too, and keeps another tab's storm" {
  set_time_limit(120s)
  first = tab_with_an_unsaved_word()
  play_words(open_game("/?storm=2"), "wheat")
  expect alert(first) == not_saved
  play_words(first, "stork")
  expect alert(first) == ""
  play_words(first, "stare sticky")
  first.reload()
  expect first.has_text(css(".victory"), "You spent 14 charge")
  first.click("Storm 1")
  expect first.is_visible("Storm 1, 3 stars")
  first.click("Storm 2, 0 stars")
  expect words_played(first) == ["WHEAT"]
}

test "a change of storm that couldn't be saved outlasts another tab's, and moves no other tab" {
  set_time_limit(120s)
  first = open_game()
  play_words(first, "storm")
  first.set_storage_full(true)
  first.click("Storm 1")
  first.click("Storm 3, 0 stars")
  expect alert(first) == not_saved
  first.set_storage_full(false)
  second = open_game("/?storm=2")
  play_words(second, "wheat")
  first.click("Hint")
  expect alert(first) == ""
  expect progress_in(first).attempts.map((number, attempt) => (number, attempt)) == [
    (1, Attempt { words: ["STORM"] }),
    (2, Attempt { words: ["WHEAT"] }),
    (3, Attempt { hints: 1 }),
  ]

  expect second.is_visible("Storm 2") and open_game().is_visible("Storm 3")
}

test "if another tab has changed the same storm, play goes on from the saved words" {
  set_time_limit(120s)
  (first, second) = (tab_with_an_unsaved_word(), open_game("/?storm=1"))
  play_words(second, "stare")
  play_words(first, "stork")
  for _ in 0..2 {
    for tab in [first, second] {
      expect words_played(tab) == ["STARE", "STORM", "STORK"] and alert(tab) == ""
      expect charge(tab) == "10 charge left 9 of 19 spent"
      tab.reload()
    }
  }
}

// What a tab ought to hold: the storm that it shows, and its version of each that it couldn't save.
data PlainTab { number: Int = 1, unsaved: Map<Int, Attempt> = Map() }

// No two of these end on one spot, so none asks for a swap.
const few_words: List<Text> = ["STAY", "STAB", "STEM"]

// Plays or removes a word, takes a hint or goes to the other storm, in the page and in the model.
fn make_move(tab: BrowserTab, edit model: PlainTab, saved: Progress, pick: Int) {
  number = model.number
  var attempt = model.unsaved.get(number) else saved.attempt(number)
  if few_words.get(pick) is some(word) {
    if attempt.words.has(word) {
      tab.click("Remove {word}")
      attempt.words.retain(other => other != word)
    } else {
      play_words(tab, word)
      attempt.words.push(word)
    }
  } else if pick == few_words.size {
    tab.click("Hint")
    tab.press("escape")
    attempt.hints += 1
  } else {
    model.number = 3 - number
    tab.click("Storm {number}")
    tab.click("Storm {model.number}, 0 stars")
  }

  model.unsaved[number] = attempt
}

test "as two tabs play and storage fills and empties, every move is saved or is said not to be" {
  set_time_limit(240s)
  var dice = random.new(each(1, 2))
  tabs = [open_game("/?storm=1"), open_game("/?storm=1")]
  var models = [PlainTab {}, PlainTab {}], saved = Progress {}
  tabs[0].store(:local, "progress", json.encode(saved))
  for _ in 0..30 {
    (mover, is_full) = (dice.below(2), dice.below(2) == 0)
    tabs[mover].set_storage_full(is_full)
    make_move(tabs[mover], edit models[mover], saved, dice.below(few_words.size + 2))
    if not is_full {
      for number, attempt in replace(edit models[mover].unsaved, Map()) {
        if attempt == saved.attempt(number) { continue }
        saved.attempts[number] = attempt
        if edit models[1 - mover].unsaved.get(number) is some(rival) {
          rival = Attempt { words: attempt.words, hints: max(rival.hints, attempt.hints) }
        }
      }

      expect alert(tabs[mover]) == ""
    }

    expect [1, 2].all(number => progress_in(tabs[0]).attempt(number) == saved.attempt(number))
    for i, edit model in models {
      model.unsaved.retain((number, attempt) => attempt != saved.attempt(number))
      shown = model.unsaved.get(model.number) else saved.attempt(model.number)
      expect words_played(tabs[i]).sorted() == shown.words.sorted()
      expect model.unsaved.is_empty() or alert(tabs[i]) == not_saved
    }
  }
}
