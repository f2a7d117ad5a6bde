// Reads a saved text, and finds what's left of one that's damaged.
import json { Json }
import ./progress { Attempt, Progress }
import ./season { StormNumber, storm_count }
import ./words

pub type Reading = intact(Progress) | salvaged(rest: Progress) | unreadable

// Every entry is a storm's, and has only listed words.
spec fn is_playable(progress: Progress) -> Bool {
  every number, attempt in progress.attempts {
    1 <= number <= storm_count and every word in attempt.words { words.is_listed(word) }
  }
}

// Unlike the usual reader, it refuses a name that T doesn't have, and a null in place of a list.
fn read_strictly<T: Json + Owned>(text: Str) -> T? {
  json.decode_strict<T>(text) catch _ { none }
}

pub fn read_save(text: Str) -> Reading {
  claim match read_strictly<Progress>(text) {
    some(saved) if is_playable(saved) => result == :intact(saved)
    else => result is not :intact(_)
  }

  // What's left has no entry or word that the game would then pass over.
  claim if result is :salvaged(rest) { is_playable(rest) }

  if read_intact(text) is some(saved) { return :intact(saved) }

  // A repeated name or deep nesting in one entry mustn't stop the others from being read.
  options = json.Options { allow_duplicates: true, keep_deeper_raw: true }
  save = json.parse_with(text, options) catch _ { return :unreadable }
  if save.root().value() is not :object(_) { return :unreadable }

  var entries = List<Text>()
  for entry in save.at("attempts").as_list() else json.no_items { entries.push(entry.json()) }
  latest = save.at("latest").decode<StormNumber>() catch _ { 1 }
  :salvaged(Progress { latest, attempts: readable_attempts(entries) })
}

// It's none if any part of the text is damaged.
pub fn read_intact(text: Str) -> Progress? {
  claim match read_strictly<Progress>(text) {
    some(saved) if is_playable(saved) => result == saved
    else => result is none
  }

  saved = try read_strictly<Progress>(text)
  for number, attempt in saved.attempts {
    if StormNumber.of(number) is none or not attempt.words.all(it => words.is_listed(it)) {
      return none
    }
  }

  saved
}

fn read_entry(entry: Str) -> (Int, Attempt)? {
  // An unlisted word loses only itself.
  claim match read_strictly<(Int, Attempt)>(entry) {
    some((number, saved)) if 1 <= number <= storm_count =>
      result == (number, Attempt { ..saved, words: saved.words.filter(it => words.is_listed(it)) })
    else => result is none
  }

  (number, saved) = try read_strictly<(Int, Attempt)>(entry)
  if StormNumber.of(number) is none { return none }
  (number, Attempt { ..saved, words: saved.words.filter(it => words.is_listed(it)) })
}

fn readable_attempts(entries: [Text]) -> Map<Int, Attempt> {
  // A storm gets the whole of its first readable entry, whatever the other entries hold, and
  // nothing if it has none.
  spec readable = entries.filter_map(entry => read_entry(entry))
  claim every number: Int {
    result.get(number) == readable.filter(it => it.0 == number).first().map(it => it.1)
  }

  var attempts = Map<Int, Attempt>()
  for entry in entries {
    (number, attempt) = read_entry(entry) else continue
    if not attempts.has(number) { attempts[number] = attempt }
  }

  attempts
}
