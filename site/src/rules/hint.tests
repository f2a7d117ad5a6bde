import ./game { among_balloons, first_storm }
import ./season { StormNumber, storm_count, storm_numbered }

const all_but_mast: List<Text> = ["STARE", "STOW", "STORM", "STORK"]

expect next_hint(first_storm(["STARE", "STOW", "STORM", "STICKY"]), "") == :type_letters("STORK")
expect next_hint(first_storm(all_but_mast), "RAIN") == :type_letters("STI")
expect next_hint(first_storm(all_but_mast), "STI") == :type_letters("STIC")
expect next_hint(first_storm(all_but_mast + ["STICKY"]), "") is none

// START is as good as STARE, which is the word that the search finds.
expect next_hint(first_storm([]), "START") == :type_letters("START")

// The first storm has 5 to spare, and neither FLASH nor BREEZE is any help.
expect can_finish(first_storm(["STORM", "FLASH"]))
expect next_hint(first_storm(all_but_mast + ["BREEZE"]), "") == :remove("BREEZE")

test "a bolt that only blocked words could finish can't be finished" {
  played: List<Text> = ["STARE", "STICKY", "LIGHT"]
  expect least_total(among_balloons(played)) == 20 and not can_finish(among_balloons(played))
  expect can_finish(first_storm(played))
}

test "a hint leads away from blocked letters" {
  game = among_balloons(["STEAD", "SNAG", "SNAKE", "STICKY"])
  expect next_hint(game, each("STO", "STORM", "C")) == :type_letters("STEAK")
}

test "a hint doesn't ask for the one good word back" {
  game = Game.after(storm_numbered(46), ["CHAT", "OCCUPY", "OBJECT"])
  expect game.storm.answer.words.has("CHAT")
  expect next_hint(game, "") == :remove("OCCUPY")
}

test "the hints ask for no word back that the player could have kept" {
  set_time_limit(240s)
  made = storm_numbered(each(1..=storm_count))

  // The player finds one of the storm's own words, and then goes down another trunk.
  for i, trunk in ["A", "F", "G", "O", "R"] {
    others =
      made.rods.filter_map(rod => words.ending_at(rod).first_where(word => word.starts_with(trunk)))
    var game = Game.after(made, [made.answer.words[i]] + others), removed = List<Text>()
    while next_hint(game, "") is some(:remove(word)) {
      game.take_back(word)
      removed.push(word)
    }

    for word in removed {
      expect not can_finish(Game.after(made, game.bolt.words + [word]))
    }
  }
}

test "a hint keeps the typed letters just when a cheapest finish has them" {
  set_time_limit(240s)
  made = storm_numbered(each(1, 2, 30, 100, 101, 150))
  game = Game.after(made, made.answer.words[..each(0, 3)])
  least = least_total(game)
  needed = made.rods.filter(rod => not game.reaches(rod))
  nearby = words.starting_with(made.answer.words[0].first_bytes(1))
    .filter(word => needed.has(spot_after(word)))
  best = nearby.filter(word => {
    if solver.touches(word, made.balloons) { return false }
    played = game.bolt.words + [word]
    Bolt.of(played).spent() + solver.least_by_alphabet(made.rods, made.balloons, played) == least
  })

  for typed in Bolt.of(nearby).segments {
    some(:type_letters(letters)) = next_hint(game, typed) else panic("this bolt can be finished")
    expect letters.starts_with(typed) == best.any(word => word.starts_with(typed))
  }
}

test "following the hints wins from any position" (number: StormNumber, picks: List<u16>) {
  set_time_limit(120s)
  var game =
    Game.after(storm_numbered(number), picks.map(pick => words.all[Int(pick) % words.all.size]))
  var typed = "", could_finish = can_finish(game)
  for _ in 0..60 {
    match next_hint(game, typed) else break {
      :remove(word) => {
        expect not could_finish
        game.take_back(word)
      }
      :type_letters(letters) if letters == typed => {
        expect game.add(typed)
        could_finish = true
        typed = ""
      }
      :type_letters(letters) => typed = letters
    }
  }

  expect game.is_won()
}

test "hints from an empty bolt never touch a balloon, and win for the least" {
  set_time_limit(240s)
  var game = Game(storm_numbered(each(101..=150))), typed = ""
  for _ in 0..60 {
    some(:type_letters(letters)) = next_hint(game, typed) else break
    expect not solver.touches(letters, game.storm.balloons)
    typed = if letters == typed and game.add(letters) { "" } else { letters }
  }

  expect game.is_won() and game.bolt.spent() == game.storm.answer.spent()
}

test "a player is warned just when no words could finish" (number: StormNumber, picks: [u16; 5]) {
  set_time_limit(120s)
  var game = Game(storm_numbered(number))

  // Words from the storm's own trunk are cheap, so they bring the bolt to its limit by small steps.
  nearby: List<Text> = words.starting_with(game.storm.answer.words[0].first_bytes(1))
  for pick in picks {
    _ = game.add(nearby[Int(pick) % nearby.size])
    least = game.bolt.spent()
      + solver.least_by_alphabet(game.storm.rods, game.storm.balloons, game.bolt.words)
    expect least_total(game) == least and can_finish(game) == (least <= game.storm.charge)
  }
}
