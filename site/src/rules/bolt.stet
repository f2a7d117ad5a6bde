// A bolt is some words and the segments that they light. A segment is named by the letters that
// lead down to it, so STORM and STORK share S, ST, STO and STOR.

pub spec fn is_beginning_of(beginning: Str, word: Str) -> Bool {
  beginning.size > 0 and word.starts_with(beginning)
}

pub type Bolt { pub readonly words: List<Text>, pub readonly segments: Set<Text> }
  // The segments are the beginnings of the words: all of them, and nothing else.
  claim every beginning: Text {
    @segments.has(beginning) == (any word in @words { is_beginning_of(beginning, word) })
  }

pub fn Bolt.new() -> Bolt { Bolt { words: [], segments: Set() } }

pub fn Bolt.of(words: [Text]) -> Bolt {
  claim result.words == words

  var bolt = Bolt()
  for word in words { bolt.add(word) }
  bolt
}

// The charge that's spent. A Set has no repeats, so this counts the distinct beginnings.
pub fn Bolt.spent(self) -> Int { @segments.size }

pub spec fn Bolt.has_all(self, words: [Text]) -> Bool {
  every word in words { @words.has(word) }
}

// What a word would add to the charge that's spent.
pub fn Bolt.cost_of(self, word: Str) -> Int {
  // The order that words are added in never matters: none costs more than the finished bolt allows.
  claim every whole: Bolt {
    if whole.has_all(@words) and whole.words.has(word) { @spent() + result <= whole.spent() }
  }

  var grown = copy self
  grown.add(word)

  grown.spent() - @spent()
}

// What removing one of the bolt's words would give back.
pub fn Bolt.refund_for(self, word: Str) -> Int {
  var rest = copy self
  rest.remove(word)
  @spent() - rest.spent()
}

pub fn Bolt.add(edit self, word: Str) {
  claim @words == old @words + [word]

  @words.push(word)
  @segments.extend(beginnings(word))
}

pub fn Bolt.remove(edit self, word: Str) {
  claim @words == (old @words).filter(other => other != word)
  claim @spent() <= old @spent()

  // No other word loses any part of its path.
  claim every other in old @words {
    every beginning: Text {
      if other != word and is_beginning_of(beginning, other) { @segments.has(beginning) }
    }
  }

  kept = @words.filter(other => other != word)
  @segments.retain(segment => kept.any(other => other.starts_with(segment)))
  @words = kept
}

// A word's beginnings, from its first letter to the whole of it.
pub fn beginnings(word: Str) -> List<Text> {
  claim every beginning: Text { result.has(beginning) == is_beginning_of(beginning, word) }

  var found = List<Text>()
  for size in 1..=word.size {
    if word.bytes[..size].utf8() is some(beginning) { found.push(beginning) }
  }

  found
}
