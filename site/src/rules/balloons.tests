import ./storm { Storm }

const pair: List<Spot> = [Spot { column: -2, row: 1 }, Spot { column: 0, row: 3 }]

expect first_hit("STORM", pair) == "STO" and first_hit("STO", pair) == "STO"
expect first_hit("CLOUD", pair) == "C"
expect first_hit(each("", "ST", "STEAD", "É"), pair) is none
expect first_hit("STORM", []) is none

// The T is in the first balloon's column, and the I goes from ←2 to 2→, past the second.
expect not is_blocked("STICKY", pair)

// CHEAP lands on both, and the higher one comes first in whichever order they're given.
expect first_hit("CHEAP", pair.reversed()) == "C" and first_hit("CHEAP", pair[1..]) == "CHE"

expect leader_of(each("STO", "STORM", "STORZ"), pair) == "STO"
expect leader_of("STICKZ", pair) == "STICK" and leader_of("STL", pair) == "ST"

test "no storm can be made around a word that's blocked" {
  expect Storm.around(["STEAD", "SNAG", "STEAK", "SNAKE", "STICKY"], 4, pair)?.charge == 19
  expect Storm.around(["STEAD", "SNAG", "STORM", "SNAKE", "STICKY"], 4, pair) is none
}
