import ./game { Game }
import ./season { storm_numbered }
import ./solver { least_among, least_by_alphabet, touches }
import ./words

test "storm 101 is the first storm again, with two balloons" {
  made = storm_numbered(101)
  expect made.rods == storm_numbered(1).rods and made.charge == 19
  expect made.balloons == [Spot { column: -2, row: 1 }, Spot { column: 0, row: 3 }]
}

test "each storm has two to five balloons, high in the sky, which make it cost more" {
  set_time_limit(120s)
  made = storm_numbered(each(101..=150))
  expect 2 <= made.balloons.size <= 5 and Set.of(made.balloons).size == made.balloons.size
  expect made.balloons.all(it => 1 <= it.row <= 3 and it.column.abs() <= 9)
  expect made.answer.spent() > least_by_alphabet(made.rods, [], [])
}

test "the charge to spare falls from 4 to 2" {
  number = each(101..=150)
  made = storm_numbered(number)
  expect made.charge - made.answer.spent() == 2 + Int(number <= 125) + Int(number <= 105)
}

fn wins_alone(letter: Str, made: Storm) -> Bool {
  least_among(words.starting_with(letter), made.rods, made.balloons, []) <= made.charge
}

expect ["C", "G", "S"].map(it => wins_alone(it, storm_numbered(101))) == [false, true, true]

test "no first letter alone can win more than 20 of the storms" {
  set_time_limit(120s)
  storms = List.filled_by(50, i => storm_numbered(101 + i))
  for letter in "ABCDEFGHIJKLMNOPQRSTUVWXYZ".chars {
    expect storms.count(made => wins_alone("{letter}", made)) <= 20
  }
}

test "of all the listed words, just those that touch a balloon are refused" {
  set_time_limit(120s)
  game = Game(storm_numbered(each(101, 125, 150)))
  for word in words.all {
    expect (game.refusal(word) is not none) == touches(word, game.storm.balloons)
  }
}
