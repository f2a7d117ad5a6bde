// A bolt is some words and the segments that they light. A segment is named by the letters that
// lead down to it, so STORM and STORK share S, ST, STO and STOR.

pub spec fn is_beginning_of(beginning: Str, word: Str) -> Bool {
  beginning.size > 0 and word.starts_with(beginning)
}

pub type Bolt { pub readonly words: List<Text>, pub readonly segments: Set<Text> }
  // The segments are the beginnings of the words: all of them, and nothing else.
  claim every beginning: Text {
    @segments.has(beginning) == (any word in @words { is_beginning_of(beginning, word) })
  }

pub fn Bolt.new() -> Bolt { Bolt { words: [], segments: Set() } }

pub fn Bolt.of(words: [Text]) -> Bolt {
  claim result.words == words

  var bolt = Bolt()
  for word in words { bolt.add(word) }
  bolt
}

// The charge that's spent. A Set has no repeats, so this counts the distinct beginnings.
pub fn Bolt.spent(self) -> Int { @segments.size }

pub spec fn Bolt.has_all(self, words: [Text]) -> Bool {
  every word in words { @words.has(word) }
}

// How many of these segments the bolt doesn't have.
pub spec fn Bolt.lacking(self, path: [Text]) -> Int { path.count(it => not @segments.has(it)) }

// What a word would add to the charge that's spent.
pub fn Bolt.cost_of(self, word: Str) -> Int {
  // It costs 1 for each of its beginnings that the bolt lacks.
  claim result == @lacking(beginnings(word))
  claim 0 <= result <= word.size

  // The order that words are added in never matters: none costs more than the finished bolt allows.
  claim every whole: Bolt {
    if whole.has_all(@words) and whole.words.has(word) { @spent() + result <= whole.spent() }
  }

  var grown = copy self
  grown.add(word)

  grown.spent() - @spent()
}

// Whether any word but this one runs along the segment.
pub spec fn Bolt.is_shared(self, segment: Str, word: Str) -> Bool {
  any other in @words { other != word and other.starts_with(segment) }
}

// What removing one of the bolt's words would give back.
pub fn Bolt.refund_for(self, word: Str) -> Int {
  // It gives back 1 for each segment that no other word uses.
  claim result == @segments.keys().count(segment => not @is_shared(segment, word))
  claim 0 <= result <= word.size

  spec own = @segments.keys().filter(segment => not @is_shared(segment, word))
  proof pigeonhole(own, segment => segment, beginnings(word))

  @spent() - @without(word).spent()
}

pub fn Bolt.add(edit self, word: Str) {
  claim @words == old @words + [word]
  claim @spent() == old @spent() + old @lacking(beginnings(word))

  @words.push(word)
  path = beginnings(word)
  for done, beginning in path {
    invariant every it: Text {
      @segments.has(it) == (old @segments.has(it) or path[..done].has(it))
    }

    invariant @segments.size == old @spent() + (old self).lacking(path[..done])

    @segments.add(beginning)
  }
}

pub fn Bolt.remove(edit self, word: Str) {
  claim @words == (old @words).filter(other => other != word)
  claim @spent() <= old @spent()
  claim @spent() == old @spent() - old @refund_for(word)

  // No other word loses any part of its path.
  claim every other in old @words {
    every beginning: Text {
      if other != word and is_beginning_of(beginning, other) { @segments.has(beginning) }
    }
  }

  kept = @words.filter(other => other != word)
  @segments.retain(segment => kept.any(other => other.starts_with(segment)))
  @words = kept
}

// The same words in the same order, but with `word` in the place of `replaced`.
pub spec fn swapped(words: [Text], replaced: Text, word: Text) -> [Text] {
  words.map(other => if other == replaced { word } else { other })
}

// It costs just what removing the one and adding the other would, but keeps the words' order.
pub fn Bolt.swap(edit self, replaced: Text, word: Text) {
  proved require @words.has(replaced)

  claim @words == swapped(old @words, replaced, word)
  claim if (old self).without(replaced) returns rest {
    @spent() == rest.spent() + rest.cost_of(word)
  }

  in_order = @words.map(other => if other == replaced { word } else { other })
  @remove(replaced)
  @add(word)
  @words = in_order
}

pub fn Bolt.without(self, word: Str) -> Bolt {
  claim result.words == @words.filter(other => other != word)

  var rest = copy self
  rest.remove(word)
  rest
}

// A word's beginnings, from its first letter to the whole of it.
pub fn beginnings(word: Str) -> List<Text> {
  claim every beginning: Text { result.has(beginning) == is_beginning_of(beginning, word) }
  claim result.all_distinct(beginning => beginning) and result.size <= word.size

  var found = List<Text>()
  for size in 1..=word.size {
    if word.bytes[..size].utf8() is some(beginning) { found.push(beginning) }
  }

  found
}

// The other claims take `spent` as given, so this ties it to the brief.
pub proof fn the_charge_counts_beginnings(bolt: Bolt) {
  claim bolt.spent()
    == bolt.segments.keys().count(it => any word in bolt.words { is_beginning_of(it, word) })
}

// Adding a word and removing it again neither wastes charge nor makes any.
pub proof fn a_refund_matches_the_cost(before: Bolt, word: Text, after: Bolt) {
  require not before.words.has(word) and after.words == before.words + [word]

  claim after.refund_for(word) == before.cost_of(word)

  bought = beginnings(word).filter(it => not before.segments.has(it))
  freed = after.segments.keys().filter(it => not after.is_shared(it, word))

  // These are the same segments, so there are as many of each.
  prove (every it in bought { freed.has(it) }) and (every it in freed { bought.has(it) })
  pigeonhole(bought, it => it, freed)
  pigeonhole(freed, it => it, bought)
}

// A bolt costs no more than any other that has all of its words.
pub proof fn a_part_costs_no_more(part: Bolt, whole: Bolt) {
  claim if whole.has_all(part.words) { part.spent() <= whole.spent() }
}
