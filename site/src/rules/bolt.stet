// A bolt is some words and the segments that they light. A segment is named by the letters that
// lead down to it, so STORM and STORK share S, ST, STO and STOR.

pub spec fn is_beginning_of(beginning: Str, word: Str) -> Bool {
  beginning.size > 0 and word.starts_with(beginning)
}

pub type Bolt { pub readonly words: List<Text>, pub readonly segments: Set<Text> }
  // The segments are the beginnings of the words: all of them, and nothing else.
  claim every beginning: Text {
    @segments.has(beginning) == (any word in @words { is_beginning_of(beginning, word) })
  }

pub fn Bolt.new() -> Bolt { Bolt { words: [], segments: Set() } }

pub fn Bolt.of(words: [Text]) -> Bolt {
  claim result.words == words

  var bolt = Bolt()
  for word in words { bolt.add(word) }
  bolt
}

// The charge that's spent. A Set has no repeats, so this counts the distinct beginnings.
pub fn Bolt.spent(self) -> Int { @segments.size }

// What a word would add to the charge that's spent.
pub fn Bolt.cost_of(self, word: Str) -> Int {
  beginnings(word).count(beginning => not @segments.has(beginning))
}

// What removing one of the bolt's words would give back.
pub fn Bolt.refund_for(self, word: Str) -> Int {
  var rest = copy self
  rest.remove(word)
  @spent() - rest.spent()
}

pub fn Bolt.add(edit self, word: Str) {
  claim @words == old @words + [word]
  claim @spent() == old @spent() + old @cost_of(word)

  @words.push(word)
  path = beginnings(word)
  for done, beginning in path {
    invariant every other: Text {
      @segments.has(other) == ((old @segments).has(other) or path[..done].has(other))
    }

    invariant @segments.size
      == old @segments.size + path[..done].count(it => not (old @segments).has(it))

    @segments.add(beginning)
  }
}

pub fn Bolt.remove(edit self, word: Str) {
  claim @words == (old @words).filter(other => other != word)
  claim @spent() <= old @spent()

  // No other word loses any part of its path.
  claim every other in old @words {
    every beginning: Text {
      if other != word and is_beginning_of(beginning, other) { @segments.has(beginning) }
    }
  }

  kept = @words.filter(other => other != word)
  @segments.retain(segment => kept.any(other => other.starts_with(segment)))
  @words = kept
}

// A word's beginnings, from its first letter to the whole of it.
pub fn beginnings(word: Str) -> List<Text> {
  claim every beginning: Text { result.has(beginning) == is_beginning_of(beginning, word) }
  claim every i in 0..result.size { result[i].size == i + 1 }

  List.filled_by(word.size, last => "{word[..last + 1]}")
}

// Some of a bolt's words never cost more than all of them.
pub proof fn fewer_words_cost_no_more(few: Bolt, many: Bolt) {
  require every word in few.words { many.words.has(word) }

  claim few.spent() <= many.spent()

  pigeonhole(few.segments.keys(), segment => segment, many.segments.keys())
}
