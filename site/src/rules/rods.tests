import ./game { first_storm }
import ./season { StormNumber, storm_numbered }

test "each tower shows the first word that ends on its rod" {
  game = first_storm(["STORK", "STAR", "STARE", "START"])
  expect rods_of(game).map(rod => "{rod.tower.title} {rod.word else "-"}")
    == ["Lighthouse STARE", "Windmill -", "Steeple -", "Castle STORK", "Mast -"]
  expect stray_words(game) == ["STAR", "START"]
}

test "with no charge left, a rod glows only for a word that's paid for already" {
  game = first_storm(["STORMY", "BREEZE", "CLOUDY", "STOW"])
  expect game.charge_left() == 0
  expect rods_open_to(game, "").map(rod => rod.tower) == [:steeple]
}

test "the rods that glow are those that one more word can strike" (
  number: StormNumber,
  picks: [u16; 6],
  letters: u8,
) {
  set_time_limit(240s)
  played = picks.map(pick => words.all[Int(pick) % words.all.size])
  game = Game.after(storm_numbered(number), played)
  typed = played[0].first_bytes(Int(letters) % 3)
  struck = rods_of(game).filter(rod => {
    not game.reaches(rod.spot) and words.starting_with(typed).any(word => {
      if spot_after(word) != rod.spot { return false }
      var grown = copy game
      grown.add(word)
    })
  })

  expect rods_open_to(game, typed) == struck
}
