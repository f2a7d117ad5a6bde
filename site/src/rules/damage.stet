// What's left of a saved text that can't be read as a whole.
import json { Json }
import ./progress { Attempt, Progress }
import ./season { StormNumber, storm_count }
import ./words

pub type Damage = partial(rest: Progress) | total

// Every entry is a storm's, and has only listed words.
spec fn is_playable(progress: Progress) -> Bool {
  every number, attempt in progress.attempts {
    1 <= number <= storm_count and every word in attempt.words { words.is_listed(word) }
  }
}

// Unlike the usual reader, it refuses a name that T doesn't have, and a null in place of a list.
fn read_strictly<T: Json + Owned>(text: Str) -> T? {
  json.decode_strict<T>(text) catch _ { none }
}

// It's none if the text is damaged.
pub fn read_sound(text: Str) -> Progress? {
  claim match read_strictly<Progress>(text) {
    some(saved) if is_playable(saved) => result == saved
    else => result is none
  }

  saved = try read_strictly<Progress>(text)
  for number, attempt in saved.attempts {
    if StormNumber.of(number) is none or not attempt.words.all(it => words.is_listed(it)) {
      return none
    }
  }

  saved
}

// It's none if the text is sound.
pub fn damage_in(text: Str) -> Damage? {
  claim (result is none) == (read_strictly<Progress>(text) is some(saved) and is_playable(saved))

  // What's left has no entry or word that the game would then pass over.
  claim if result is some(:partial(rest)) { is_playable(rest) }

  if read_sound(text) is not none { return none }

  // A repeated name or deep nesting in one entry mustn't stop the others from being read.
  options = json.Options { allow_duplicates: true, keep_deeper_raw: true }
  save = json.parse_with(text, options) catch _ { return :total }
  if save.root().value() is not :object(_) { return :total }

  var entries = List<Text>()
  for entry in save.at("attempts").as_list() else json.no_items { entries.push(entry.json()) }
  latest = save.at("latest").decode<StormNumber>() catch _ { 1 }
  :partial(Progress { latest, attempts: readable_attempts(entries) })
}

fn read_entry(entry: Str) -> (Int, Attempt)? {
  // An unlisted word loses only itself.
  claim match read_strictly<(Int, Attempt)>(entry) {
    some((number, saved)) if 1 <= number <= storm_count =>
      result == (number, Attempt { ..saved, words: saved.words.filter(it => words.is_listed(it)) })
    else => result is none
  }

  (number, saved) = try read_strictly<(Int, Attempt)>(entry)
  if StormNumber.of(number) is none { return none }
  (number, Attempt { ..saved, words: saved.words.filter(it => words.is_listed(it)) })
}

fn readable_attempts(entries: [Text]) -> Map<Int, Attempt> {
  // A storm gets the whole of its first readable entry, whatever the other entries hold, and
  // nothing if it has none.
  spec readable = entries.filter_map(entry => read_entry(entry))
  claim every number: Int {
    result.get(number) == readable.filter(it => it.0 == number).first().map(it => it.1)
  }

  var attempts = Map<Int, Attempt>()
  for entry in entries {
    (number, attempt) = read_entry(entry) else continue
    if not attempts.has(number) { attempts[number] = attempt }
  }

  attempts
}
