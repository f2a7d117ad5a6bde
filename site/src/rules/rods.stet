// The rods as the player knows them: each is on a tower, and may have a word on it.
import ./game { Game }
import ./path { Spot }

// From left to right.
pub table Tower | title: Str {
  lighthouse    | "Lighthouse"
  windmill      | "Windmill"
  steeple       | "Steeple"
  castle        | "Castle"
  mast          | "Mast"
}

pub data Rod { key tower: Tower, spot: Spot, word: Text? }

pub fn rods_of(game: Game) -> List<Rod> {
  Tower.all.map(tower => {
    spot = game.storm.rods[Int(tower)]
    Rod { tower, spot, word: game.word_at(spot) }
  })
}
