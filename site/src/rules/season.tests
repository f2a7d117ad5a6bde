import ./game { Game }
import ./path { Spot, with_arrow }
import ./published
import ./solver

// Saved games and shared links name a storm by its number. If these change, so have those storms.
expect storm_numbered(1).charge == 19
expect storm_numbered(2).answer.words == ["WADE", "WHEAT", "WHEY", "WHOOP", "WHOLLY"]
expect storm_numbered(8).answer.words == ["READ", "REALM", "RELIC", "RELISH", "REJOIN"]

// If this fails, undo the change to the words, the bends or the dice. Don't edit the record.
test "every storm is still the one that was published, and its saved game still wins" {
  number = each(1..=storm_count)
  (made, was) = (storm_numbered(number), published.storm(number))
  expect made.rods.map(rod => "{with_arrow(rod.column)} in {rod.row}") == was.rods
  expect made.balloons.map(it => "{with_arrow(it.column)} in {it.row}") == was.balloons
  expect made.charge == was.charge and made.answer.spent() == was.least
  saved = Game.after(made, was.words)
  expect saved.is_won() and saved.bolt.spent() == was.least
}

expect published.storm_count() == storm_count

test "every storm is won by its known words, and by nothing cheaper" {
  made = storm_numbered(each(1..=storm_count))
  expect Game.after(made, made.answer.words).is_won()
  cheapest = Game.after(made, solver.cheapest_words(made.rods, made.balloons) else [])
  expect cheapest.is_won() and cheapest.bolt.spent() == made.answer.spent()
  expect made.rods.all(rod => rod.column.abs() <= 9 and 4 <= rod.row <= 6)
  for i in 1..5 { expect made.rods[i].column - made.rods[i - 1].column >= 3 }
}

test "no two storms have the same rods, except that 101 has the first storm's" {
  var seen = Set<List<Spot>>()
  for number in 1..=storm_count {
    expect seen.add(storm_numbered(number).rods) == (number != 101)
  }
}

test "the charge to spare falls from 5 to 2" {
  (number, spare) = each((1, 5), (5, 5), (6, 4), (20, 4), (21, 3), (60, 3), (61, 2), (100, 2))
  made = storm_numbered(number)
  expect Game.after(made, made.answer.words).charge_left() == spare
}
