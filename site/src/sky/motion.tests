import ../rules/season { storm_numbered }

fn run(edit motion: Motion, game: Game, leader: Str, frames: Int) {
  for _ in 0..frames { motion.advance(game, leader, 1.0 / 60.0) }
}

test "the picture ends up with just the game's segments, whenever it's interrupted" {
  var game = Game.after(storm_numbered(1), ["STORM", "STARE"]), motion = Motion()
  run(edit motion, game, "RAIN", each(0, 3, 14, 60))
  game.take_back("STORM")
  run(edit motion, game, "SP", 60)
  expect motion.growth.keys().sorted() == ["S", "SP", "ST", "STA", "STAR", "STARE"]
  expect motion.growth.all((_, share) => share == 1.0)
}

test "the view widens for a word that strays far" {
  var motion = Motion()
  run(edit motion, Game(storm_numbered(1)), "KIMONO", 120)
  expect motion.reach > 15.9
}
