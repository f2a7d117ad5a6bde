// The built-in list of words. They're in capitals, and in alphabetical order.

pub const shortest = 4
pub const longest = 6

const alphabet = "ABCDEFGHIJKLMNOPQRSTUVWXYZ"
const source: Str = embed "words.txt"
pub const all: List<Text> = source.words().list().map(word => "{word}")

// Every word of a save is looked up each time that it's read, so they're kept in a set too.
type Index { words: Set<Text> }
  claim every word: Text { @words.has(word) == all.has(word) }

fn Index.new() -> Index { Index { words: Set.of(all) } }

const index = Index()

pub fn is_listed(word: Str) -> Bool {
  claim result == all.has(word)

  index.words.has(word)
}

// The listed words that begin with these letters, in alphabetical order.
pub fn starting_with(beginning: Str) -> [Text] {
  rest = all[all.partition_point(word => word < beginning)..]
  rest[..rest.partition_point(word => word.starts_with(beginning))]
}

pub fn can_begin(beginning: Str) -> Bool { not starting_with(beginning).is_empty() }

// Each way of adding one letter that still begins a listed word.
pub fn next_steps(beginning: Str) -> List<Text> {
  alphabet.bytes.map(letter => "{beginning}{Char(letter)}").filter(step => can_begin(step))
}

// As many of the typed letters as some listed word begins with.
pub fn known_part(typed: Str) -> Str {
  var size = typed.size
  while not can_begin(typed.first_bytes(size)) { size -= 1 }
  typed.first_bytes(size)
}
