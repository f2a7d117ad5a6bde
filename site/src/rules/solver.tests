expect words_ending_at(Spot { column: 2, row: 5 }).has("STORK")
expect cheapest_words([Spot { column: 0, row: 5 }, Spot { column: 40, row: 5 }]) is none

test "one word may end on the way to another" {
  found = cheapest_words([spot_after("STORM"), spot_after("STORMY")]) else []
  expect Bolt.of(found).spent() == 6
}

// Tries every choice of a word for each rod. It gives up on a choice only once that costs `limit`.
fn plain_least(rods: [Spot], chosen: Bolt, limit: Int) -> Int {
  rod = rods.first() else return chosen.spent()
  var least = limit
  for word in words_ending_at(rod) {
    var shared = 0
    while shared < word.size and chosen.segments.has(word[..shared + 1]) { shared += 1 }
    if chosen.spent() + word.size - shared >= least { continue }
    least = plain_least(rods[1..], Bolt.of(chosen.words + [word]), least)
  }

  least
}

test "the search finds the least that trying every choice does" {
  set_time_limit(120s)
  shift = each(0..6)
  rods = List.filled_by(5, i => Spot { column: i * 3 - 9 + shift, row: 4 + (i * i + shift) % 3 })
  found = cheapest_words(rods) else []
  expect found.map(word => spot_after(word)) == rods
  expect Bolt.of(found).spent() == plain_least(rods, Bolt(), 31)
}

test "the search makes the best use of segments that are paid for" {
  paid = Bolt.of(["STORM", each("CLOUD", "THRILL", "PLANET", "BREEZE")])
  rods = [Spot { column: -8, row: 5 }, Spot { column: 3, row: 4 }, Spot { column: 9, row: 6 }]
  found = cheapest_words(rods, paid) else []
  expect Bolt.of(paid.words + found).spent() == plain_least(rods, paid, 31)
}
