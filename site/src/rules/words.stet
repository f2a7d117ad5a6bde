// The built-in list of words. They're in capitals, and in alphabetical order.
import ./path { Spot, spot_after }

pub const shortest = 4
pub const longest = 6

const alphabet = "ABCDEFGHIJKLMNOPQRSTUVWXYZ"
const source: Str = embed "words.txt"
pub const all: List<Text> = source.words().list().map(word => "{word}")

// Reading a save looks up each of its words, and typing looks up those that end on each rod, so
// neither should have to go through the list.
type Index { words: Set<Text>, by_spot: Map<Spot, List<Text>> }
  claim every word: Text { @words.has(word) == all.has(word) }
  claim every word in all { @by_spot.has(spot_after(word)) }
  claim every spot, group in @by_spot { group == all.filter(word => spot_after(word) == spot) }

fn Index.new() -> Index {
  Index { words: Set.of(all), by_spot: all.group_by(word => spot_after(word)) }
}

const index = Index()

pub fn is_listed(word: Str) -> Bool {
  claim result == all.has(word)

  index.words.has(word)
}

// The listed words that end on this spot, in alphabetical order.
pub fn ending_at(spot: Spot) -> [Text] {
  claim every word: Text {
    result.has(word) == (is_listed(word) and spot_after(word) == spot)
  }

  index.by_spot.get(spot) else []
}

// The listed words that begin with these letters, in alphabetical order.
pub fn starting_with(beginning: Str) -> [Text] {
  rest = all[all.partition_point(word => word < beginning)..]
  rest[..rest.partition_point(word => word.starts_with(beginning))]
}

pub fn can_begin(beginning: Str) -> Bool { not starting_with(beginning).is_empty() }

// Each way of adding one letter that still begins a listed word.
pub fn next_steps(beginning: Str) -> List<Text> {
  alphabet.bytes.map(letter => "{beginning}{Char(letter)}").filter(step => can_begin(step))
}

// As many of the typed letters as some listed word begins with.
pub fn known_part(typed: Str) -> Str {
  var size = typed.size
  while not can_begin(typed.first_bytes(size)) { size -= 1 }
  typed.first_bytes(size)
}
