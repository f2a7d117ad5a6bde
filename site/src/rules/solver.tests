import ./path { bend }
import ./season { storm_count, storm_numbered }

expect cheapest_words([Spot { column: 0, row: 5 }, Spot { column: 40, row: 5 }], []) is none

test "one word may end on the way to another" {
  found = cheapest_words([spot_after("STORM"), spot_after("STORMY")], []) else []
  expect Bolt.of(found).spent() == 6
}

// Follows the word down, a letter at a time, without the game's own test for balloons.
pub fn touches(word: Str, balloons: [Spot]) -> Bool {
  var column = 0
  for i, letter in word.bytes {
    column += bend(letter)
    if balloons.has(Spot { column, row: i + 1 }) { return true }
  }

  false
}

// Tries every choice of a word for each rod. It gives up on a choice only once that costs `limit`.
fn plain_least(rods: [Spot], balloons: [Spot], chosen: Bolt, limit: Int) -> Int {
  rod = rods.first() else return chosen.spent()
  var least = limit
  for word in words.ending_at(rod) {
    var shared = 0
    while shared < word.size and chosen.segments.has(word[..shared + 1]) { shared += 1 }
    if chosen.spent() + word.size - shared >= least or touches(word, balloons) { continue }
    least = plain_least(rods[1..], balloons, Bolt.of(chosen.words + [word]), least)
  }

  least
}

test "the search finds the least that trying every choice does" {
  set_time_limit(120s)
  shift = each(0..6)
  rods = List.filled_by(5, i => Spot { column: i * 3 - 9 + shift, row: 4 + (i * i + shift) % 3 })
  found = cheapest_words(rods, []) else []
  expect found.map(word => spot_after(word)) == rods
  expect Bolt.of(found).spent() == plain_least(rods, [], Bolt(), 31)
  expect Bolt.of(found).spent() == least_by_alphabet(rods, [], [])
}

test "the search makes the best use of segments that are paid for" {
  paid = Bolt.of(["STORM", each("CLOUD", "THRILL", "PLANET", "BREEZE")])
  rods = [Spot { column: -8, row: 5 }, Spot { column: 3, row: 4 }, Spot { column: 9, row: 6 }]
  found = cheapest_words(rods, [], paid) else []
  expect Bolt.of(paid.words + found).spent() == plain_least(rods, [], paid, 31)
  expect Bolt.of(paid.words + found).spent()
    == paid.spent() + least_by_alphabet(rods, [], paid.words)
}

test "the search finds the cheapest way round a balloon that's on its best path" {
  set_time_limit(120s)
  rods = [Spot { column: -8, row: 5 }, Spot { column: 3, row: 4 }, Spot { column: 9, row: 6 }]
  best = cheapest_words(rods, []) else []
  balloons = [spot_after(best[each(0, 2)][..each(1..=3)])]
  found = cheapest_words(rods, balloons) else []
  expect found.map(word => spot_after(word)) == rods
  expect not found.any(word => touches(word, balloons))
  expect Bolt.of(found).spent() == plain_least(rods, balloons, Bolt(), 31)
  expect Bolt.of(found).spent() == least_by_alphabet(rods, balloons, [])
}

fn shared_letters(a: Str, b: Str) -> Int {
  var shared = 0
  while shared < min(a.size, b.size) and a[shared] == b[shared] { shared += 1 }
  shared
}

const out_of_reach = 99

// The least that each set of rods costs, if this word is the last to be chosen.
data Ending { word: Text, costs: List<Int> }

// Finds the least cost another way, with no tree and no Bolt, and fast enough for every storm. In
// alphabetical order, a word pays for what neither the one before it nor a paid word shares.
pub fn least_by_alphabet(rods: [Spot], balloons: [Spot], paid: [Text]) -> Int {
  least_among(words.all, rods, balloons, paid)
}

pub fn least_among(allowed: [Text], rods: [Spot], balloons: [Spot], paid: [Text]) -> Int {
  sets = 1 << rods.size
  no_words = List.filled_by(sets, set => if set == 0 { 0 } else { out_of_reach })
  var endings: List<Ending> = [Ending { word: "", costs: no_words }]
  for word in allowed {
    rod = rods.find(spot_after(word)) else continue
    if touches(word, balloons) { continue }
    free = paid.map(other => shared_letters(word, other)).max() else 0
    var costs = List.filled(sets, out_of_reach)
    for earlier in endings {
      price = word.size - max(free, shared_letters(word, earlier.word))
      for set, cost in earlier.costs {
        edit least = costs[set | (1 << rod)]
        least = min(least, cost + price)
      }
    }

    endings.push(Ending { word, costs })
  }

  endings.map(ending => ending.costs[sets - 1]).min() else out_of_reach
}

test "no words in the list can win any storm for less than its three-star cost" {
  set_time_limit(120s)
  made = storm_numbered(each(1..=storm_count))
  expect made.answer.spent() == least_by_alphabet(made.rods, made.balloons, [])
}
