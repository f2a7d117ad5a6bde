import ./game { Game }

// Saved games and shared links name a storm by its number. If these change, so have those storms.
expect storm_numbered(1).charge == 19
expect storm_numbered(2).answer.words == ["WADE", "WHEAT", "WHEY", "WHOOP", "WHOLLY"]
expect storm_numbered(8).answer.words == ["READ", "REALM", "RELIC", "RELISH", "REJOIN"]

test "every storm is won by its known words, and by nothing cheaper" {
  made = storm_numbered(each(1..=storm_count))
  expect Game.after(made, made.answer.words).is_won()
  cheapest = Game.after(made, solver.cheapest_words(made.rods) else [])
  expect cheapest.is_won() and cheapest.bolt.spent() == made.answer.spent()
  expect made.rods.all(rod => rod.column.abs() <= 9 and 4 <= rod.row <= 6)
  for i in 1..5 { expect made.rods[i].column - made.rods[i - 1].column >= 3 }
}

test "no two storms have the same rods" {
  var seen = Set<List<Spot>>()
  for number in 1..=storm_count { expect seen.add(storm_numbered(number).rods) }
}
