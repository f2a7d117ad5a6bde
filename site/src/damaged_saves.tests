// What one tab keeps and says when its save is damaged.
import json
import test_tabs { css, role }
import ./player { alert, charge, message, open_game, play_words, words_played }
import ./rules/progress { Attempt }
import ./saves { all_lost, cut_short, four_stars, open_save, progress_in, save_of, some_lost }

with test_tabs

test "one damaged entry starts afresh, and the other storms are kept" {
  set_time_limit(120s)
  tab = open_save(four_stars)
  expect tab.is_visible("Storm 1") and tab.count(css(".victory")) == 1
  expect alert(tab) == some_lost
  tab.click("Storm 1")
  tab.click("Storm 2, 0 stars")
  expect words_played(tab).is_empty()
  play_words(tab, "wheat")
  tab.reload()
  expect alert(tab) == "" and words_played(tab) == ["WHEAT"]
  expect tab.stored(:local, "progress.unread") == four_stars
  expect tab.stored(:local, "progress")
    == `{"latest":2,"attempts":[`
      + `[1,{"words":["STARE","STOW","STORM","STORK","STICKY"],"stars":3,"hints":0}],`
      + `[3,{"words":["BRACE"],"stars":0,"hints":2}],`
      + `[2,{"words":["WHEAT"],"stars":0,"hints":0}]]}`
}

test "a latest storm that can't be read is the first, and the entries are kept" {
  set_time_limit(120s)
  tab = open_save(`{"latest":151,"attempts":[7,[1,{"words":["STORM"],"stars":3,"hints":0}]]}`)
  expect words_played(tab) == ["STORM"] and charge(tab) == "14 charge left 5 of 19 spent"
  expect alert(tab) == some_lost
  tab.click("Storm 1")
  expect tab.is_visible("Storm 1, 3 stars")
}

test "a save that's cut short starts afresh, and its text is kept" {
  set_time_limit(120s)
  tab = open_save(cut_short)
  expect tab.is_visible("Storm 1") and words_played(tab).is_empty()
  expect alert(tab) == all_lost
  play_words(tab, "storm")
  expect alert(tab) == "" and tab.stored(:local, "progress.unread") == cut_short
}

const two_storms = `{"latest":2,"attempts":[`
  + `[1,{"words":["STARE","STOW","STORM","STORK","STICKY"],"stars":3,"hints":0}],`
  + `[2,{"words":["WHEY"],"stars":2,"hints":1}]]}`

test "a misspelled list of entries is announced, and its text is kept" {
  set_time_limit(120s)
  text = two_storms.replace("attempts", "attemptz")
  tab = open_save(text)
  expect tab.is_visible("Storm 2") and words_played(tab).is_empty() and alert(tab) == some_lost
  play_words(tab, "wheat")
  expect alert(tab) == "" and tab.stored(:local, "progress.unread") == text
  expect progress_in(tab).attempts.values() == [Attempt { words: ["WHEAT"] }]
}

test "an entry with a misspelled name, or a number that's no storm's, starts afresh with a warning" {
  set_time_limit(120s)
  (right, wrong) = each((`[1,{"words"`, `[1,{"wordz"`), (`stars":3`, `starz":3`), ("[1,", "[901,"))
  text = two_storms.replace(right, wrong)
  tab = open_save(text)
  expect words_played(tab) == ["WHEY"] and alert(tab) == some_lost
  tab.click("Storm 2")
  expect tab.is_visible("Storm 2, 2 stars")
  tab.click("Storm 1, 0 stars")
  expect words_played(tab).is_empty() and tab.stored(:local, "progress.unread") == text
  expect progress_in(tab).attempts.values() == [Attempt { words: ["WHEY"], stars: 2, hints: 1 }]
}

test "an unlisted word is announced, and loses only itself" {
  set_time_limit(120s)
  text = two_storms.replace("STOW", "STOV")
  tab = open_save(text, "/?storm=1")
  expect words_played(tab) == ["STARE", "STORM", "STORK", "STICKY"] and alert(tab) == some_lost
  expect charge(tab) == "6 charge left 13 of 19 spent"
  tab.click("Storm 1")
  tab.click("Storm 1, 3 stars")
  play_words(tab, "stow")
  expect tab.count(css(".victory")) == 1 and tab.stored(:local, "progress.unread") == text
}

test "whichever part of whichever entry is damaged, just that entry is lost" {
  set_time_limit(240s)
  tab = open_game()
  attempt = Attempt { words: ["WHEY"], stars: 2, hints: 9 }
  for damaged in 3..=5 {
    entry = json.encode((damaged, attempt))
    for part in [entry, "{damaged}", json.encode(attempt), `["WHEY"]`, `"WHEY"`, "2", "9"] {
      for junk in ["-1.5", "[true]"] {
        text = save_of([3, 4, 5].map(number => json.encode((number, attempt))))
          .replace(entry, entry.replace(part, junk))
        tab.store(:local, "progress.unread", none)
        tab.store(:local, "progress", text)
        play_words(tab, "storm")
        for number in 3..=5 {
          expect progress_in(tab).attempt(number)
            == if number == damaged { Attempt {} } else { attempt }
        }

        expect tab.stored(:local, "progress.unread") == text
      }
    }
  }
}

type Arrival = at_load | heard | unheard
type Move = word | removal | hint | other_storm

test "no move loses an intact entry, however the tab came by the damaged save" {
  set_time_limit(240s)
  tab = open_game()
  for arrival in Arrival.all {
    for move in Move.all {
      tab.store(:local, "progress", none)
      tab.store(:local, "progress.unread", none)
      tab.visit("/")
      play_words(tab, "storm")
      third = Attempt { words: ["BRACE"], stars: 1, hints: 2 }
      text = save_of([`[1,{"words":["STORM","STOW"],"stars":2}]`, "7", json.encode((3, third))])
      tab.store(:local, "progress", text, is_heard: arrival == :heard)
      if arrival == :at_load { tab.reload() }
      if arrival != :unheard {
        expect alert(tab) == some_lost and words_played(tab) == ["STOW", "STORM"]
      }

      var first = Attempt { words: ["STORM", "STOW"], stars: 2 }
      match move {
        :word => {
          play_words(tab, "stork")
          first.words.push("STORK")
        }
        :removal => {
          tab.click("Remove STORM")
          first.words = ["STOW"]
        }
        :hint => {
          tab.click("Hint")
          first.hints = 1
        }
        :other_storm => {
          tab.click("Storm 1")
          tab.click("Storm 2, 0 stars")
        }
      }

      expect progress_in(tab).attempt(1) == first and progress_in(tab).attempt(3) == third
      expect alert(tab) == "" and tab.stored(:local, "progress.unread") == text
    }
  }
}

test "a damaged save opens on its latest storm, unless a link names another" {
  set_time_limit(120s)
  tab = open_save(four_stars.replace(`"latest":1`, `"latest":3`))
  expect tab.is_visible("Storm 3") and words_played(tab) == ["BRACE"]
  tab.visit("/?storm=2")
  expect tab.is_visible("Storm 2")
  tab.store(:local, "progress", four_stars.replace(`"latest":1`, `"latest":0`))
  tab.visit("/?storm=3")
  expect words_played(tab) == ["BRACE"] and alert(tab) == some_lost
}

test "a damaged save and its warning stay until a move is saved, and play goes on meanwhile" {
  set_time_limit(120s)
  tab = open_save(four_stars, "/?storm=2")
  play_words(tab, "zzzz")
  expect alert(tab) == some_lost and tab.stored(:local, "progress") == four_stars
  tab.set_storage_full(true)
  play_words(tab, "wheat whey")
  expect tab.is_visible(some_lost) and tab.stored(:local, "progress") == four_stars
  tab.set_storage_full(false)
  play_words(tab, "wade")
  expect progress_in(tab).attempt(2).words == ["WHEAT", "WHEY", "WADE"]
  expect progress_in(tab).attempt(1).stars == 3
  expect not tab.is_visible(some_lost) and tab.stored(:local, "progress.unread") == four_stars
}

test "a word that damage took can be played again, and a second damage spares the first's text" {
  set_time_limit(120s)
  tab = open_save(cut_short)
  play_words(tab, "storm")
  tab.store(:local, "progress", save_of(["7"]))
  expect words_played(tab).is_empty() and not message(tab).starts_with("Added")
  play_words(tab, "storm")
  expect progress_in(tab).attempt(1).words == ["STORM"] and message(tab).starts_with("Added")
  expect tab.stored(:local, "progress.unread") == cut_short
  expect tab.stored(:local, "progress.unread.2") == save_of(["7"])
}

test "a tab that's open when the save is cut short goes on with what it had" {
  set_time_limit(120s)
  tab = open_game()
  play_words(tab, "storm")
  tab.store(:local, "progress", cut_short)
  expect alert(tab) == all_lost
  play_words(tab, "stork")
  expect progress_in(tab).attempt(1).words == ["STORM", "STORK"]
  expect tab.stored(:local, "progress.unread") == cut_short
}

test "a damaged text that there's no room to copy isn't saved over" {
  set_time_limit(120s)

  // A site has room for about 5 MB.
  text = four_stars.replace("WHEY", "W".repeat(3_000_000))
  tab = open_save(text, "/?storm=3")
  play_words(tab, "brave")
  expect words_played(tab).sorted() == ["BRACE", "BRAVE"]
  expect tab.stored(:local, "progress")?.size == text.size
}

test "on a phone, the warning fits in the sky, and no key moves when it goes" {
  set_time_limit(120s)
  tab = open_save(four_stars, "/?storm=3")
  tab.resize(360, 660)
  (warning, sky) = (tab.bounding_box(role(:alert)), tab.bounding_box(css("canvas")))
  expect warning.y + warning.height <= sky.height and not tab.overflows_horizontally(css("html"))
  enter = tab.bounding_box("Enter")
  tab.click("Hint")
  expect alert(tab) == "" and tab.bounding_box("Enter") == enter
}
