// The rods as the player knows them: each is on a tower, and may have a word on it.
import ./game { Game }
import ./path { Spot }
import ./solver

// From left to right.
pub table Tower | title: Str {
  lighthouse    | "Lighthouse"
  windmill      | "Windmill"
  steeple       | "Steeple"
  castle        | "Castle"
  mast          | "Mast"
}

pub data Rod { key tower: Tower, spot: Spot, word: Text? }

pub fn rods_of(game: Game) -> List<Rod> {
  Tower.all.map(tower => {
    spot = game.storm.rods[Int(tower)]
    Rod { tower, spot, word: game.word_at(spot) }
  })
}

// Whether this rod is still needed, and a listed word that begins with these letters ends on it.
pub fn Rod.is_open_to(self, typed: Str) -> Bool {
  @word is none and solver.words_ending_at(@spot).any(word => word.starts_with(typed))
}
