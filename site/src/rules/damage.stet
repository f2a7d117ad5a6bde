// What's left of a saved text that can't be read as a whole.
import json
import ./progress { Attempt, Progress }
import ./season { StormNumber, storm_count }
import ./words

pub type Damage = partial(rest: Progress) | total

// Every entry is a storm's, and has only listed words.
spec fn is_playable(progress: Progress) -> Bool {
  every number, attempt in progress.attempts {
    1 <= number <= storm_count and every word in attempt.words { words.is_listed(word) }
  }
}

// It's none if the text is sound.
pub fn damage_in(text: Str) -> Damage? {
  claim (result is none) == (json.try_decode<Progress>(text) is not none)

  // What's read has no entry or word that the game would then pass over without a warning.
  claim if result is none and json.try_decode<Progress>(text) is some(saved) { is_playable(saved) }
  claim if result is some(:partial(rest)) { is_playable(rest) }

  if json.try_decode<Progress>(text) is not none { return none }

  // A repeated name or deep nesting in one entry mustn't stop the others from being read.
  options = json.Options { allow_duplicates: true, keep_deeper_raw: true }
  save = json.parse_with(text, options) catch _ { return :total }
  if save.root().value() is not :object(_) { return :total }

  var entries = List<Text>()
  for entry in save.at("attempts").as_list() else json.no_items { entries.push(entry.json()) }
  latest = save.at("latest").decode<StormNumber>() catch _ { 1 }
  :partial(Progress { latest, attempts: readable_attempts(entries) })
}

fn read_entry(entry: Str) -> (Int, Attempt)? { json.try_decode<(Int, Attempt)>(entry) }

fn readable_attempts(entries: [Text]) -> Map<Int, Attempt> {
  // A storm gets the whole of its first readable entry, whatever the other entries hold, and
  // nothing if it has none.
  spec readable = entries.filter_map(entry => read_entry(entry))
  claim every number: Int {
    result.get(number) == readable.filter(it => it.0 == number).first().map(it => it.1)
  }

  var attempts = Map<Int, Attempt>()
  for entry in entries {
    (number, attempt) = read_entry(entry) else continue
    if not attempts.has(number) { attempts[number] = attempt }
  }

  attempts
}
