import codec
import sha256

expect is_listed("STORM") and is_listed("STORK")
expect not is_listed("STOR") and not is_listed("storm") and not is_listed("")

expect starting_with("STOR") == ["STORE", "STORK", "STORM", "STORMY", "STORY"]
expect starting_with("").size == all.size
expect starting_with("ZZ").is_empty()

expect ending_at(Spot { column: 2, row: 5 }).has("STORK")

expect next_steps("STOR") == ["STORE", "STORK", "STORM", "STORY"]

expect known_part("STOXM") == "STO"
expect known_part("STORM") == "STORM"
expect known_part("É") == ""

test "the list is in order, has no repeats, and has only words of four to six capitals" {
  expect all.size > 5000
  for i, word in all {
    expect 4 <= word.size <= 6 and word.bytes.all(letter => letter is 'A'..='Z')
    expect i == 0 or all[i - 1] < word
  }
}

test "searching by a beginning finds what reading the whole list does" (pick: u16, size: u8) {
  beginning = all[Int(pick) % all.size].first_bytes(size % 7)
  expect starting_with(beginning) == all.filter(word => word.starts_with(beginning))
}

test "every beginning of a listed word finds all of its words" {
  var found = Map<Text, List<Text>>()
  for word in all {
    for size in 1..=word.size { found.get_or_insert(word[..size], []).push(word) }
  }

  for beginning, group in found { expect starting_with(beginning) == group }
}

// The words that have joined the list since it was published.
const added: List<Text> = []

// Any word may be in someone's saved game. If this fails, put the word back, or name a new one in
// `added`. Don't change the fingerprint.
test "no word has left the list since it was published" {
  expect added.all(word => is_listed(word))
  published = all.filter(word => not added.has(word))
  expect published.size == 5190
  expect codec.hex(sha256.sha256(published.join(" ")))
    == "5bfb7006e77eab63b22541606511b18976692c2dd796603c2f12f45af859e68f"
}
