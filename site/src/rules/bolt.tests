expect beginnings("STORM") == ["S", "ST", "STO", "STOR", "STORM"]
expect beginnings("NÉE") == ["N", "NÉ", "NÉE"]
expect Bolt().spent() == 0

test "STORM and STORK pay for their trunk once" {
  var bolt = Bolt.of(["STORM"])
  expect bolt.spent() == 5 and bolt.cost_of("STORK") == 1
  bolt.add("STORK")
  expect bolt.spent() == 6
  bolt.remove("STORM")
  expect bolt.segments.keys() == ["S", "ST", "STO", "STOR", "STORK"]
}

expect Bolt.of(["STORM", "STAR"]).refund_for("STORM") == 3
expect Bolt.of(["STORM", "STORMY"]).refund_for("STORM") == 0
expect Bolt.of(["STORM"]).refund_for("STORK") == 0

test "words that only end alike share nothing" { expect Bolt.of(["LIGHT", "NIGHT"]).spent() == 10 }

test "a word that lies along another is free, and takes nothing with it" {
  var bolt = Bolt.of(["STORMY", "STORM"])
  expect bolt.spent() == 6
  bolt.remove("STORM")
  expect bolt.spent() == 6
}

const samples: List<Text> = ["STORM", "STORMY", "STORK", "STAR", "START", "SPARK", "RAIN", "RAINY"]

// Counts another way: in alphabetical order, a word pays for what the one before it doesn't share.
pub fn plain_count(words: [Text]) -> Int {
  var total = 0, previous = ""
  for word in words.sorted() {
    var shared = 0
    while shared < min(word.size, previous.size) and word[shared] == previous[shared] {
      shared += 1
    }

    total += word.size - shared
    previous = word
  }

  total
}

test "the charge matches a plain count, and each cost and refund is as quoted" (picks: List<u8>) {
  var bolt = Bolt()
  for pick in picks {
    word = samples[Int(pick) % samples.size]
    if bolt.words.has(word) {
      quoted = bolt.spent() - bolt.refund_for(word)
      bolt.remove(word)
      expect bolt.spent() == quoted
    } else {
      quoted = bolt.spent() + bolt.cost_of(word)
      bolt.add(word)
      expect bolt.spent() == quoted
    }

    expect bolt.spent() == plain_count(bolt.words)
  }
}
