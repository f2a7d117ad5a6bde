import ./season { storm_numbered }

test "each tower shows the first word that ends on its rod" {
  game = Game.after(storm_numbered(1), ["STORK", "STAR", "STARE", "START"])
  expect rods_of(game).map(rod => "{rod.tower.title} {rod.word else "-"}")
    == ["Lighthouse STARE", "Windmill -", "Steeple -", "Castle STORK", "Mast -"]
  expect stray_words(game) == ["STAR", "START"]
}
