expect is_listed("STORM") and is_listed("STORK")
expect not is_listed("STOR") and not is_listed("storm") and not is_listed("")

expect starting_with("STOR") == ["STORE", "STORK", "STORM", "STORMY", "STORY"]
expect starting_with("").size == all.size
expect starting_with("ZZ").is_empty()

expect next_steps("STOR") == ["STORE", "STORK", "STORM", "STORY"]

expect known_part("STOXM") == "STO"
expect known_part("STORM") == "STORM"
expect known_part("É") == ""

test "the list is in order, has no repeats, and has only words of four to six capitals" {
  expect all.size > 5000
  for i, word in all {
    expect 4 <= word.size <= 6 and word.bytes.all(letter => letter is 'A'..='Z')
    expect i == 0 or all[i - 1] < word
  }
}

test "searching by a beginning finds what reading the whole list does" (pick: u16, size: u8) {
  beginning = all[Int(pick) % all.size].first_bytes(size % 7)
  expect starting_with(beginning) == all.filter(word => word.starts_with(beginning))
}
