// The rods as the player knows them: each is on a tower, and may have a word on it.
import ./balloons { is_blocked, steers_clear }
import ./game { Game }
import ./path { Spot, spot_after }
import ./words

// From left to right.
pub table Tower | title: Str {
  lighthouse    | "Lighthouse"
  windmill      | "Windmill"
  steeple       | "Steeple"
  castle        | "Castle"
  mast          | "Mast"
}

pub data Rod { key tower: Tower, spot: Spot, word: Text? }

pub fn rods_of(game: Game) -> List<Rod> {
  claim result.size == game.storm.rods.size
  claim every i, rod in result {
    Int(rod.tower) == i and rod.spot == game.storm.rods[i] and rod.word == game.word_at(rod.spot)
  }

  Tower.all.map(tower => {
    spot = game.storm.rods[Int(tower)]
    Rod { tower, spot, word: game.word_at(spot) }
  })
}

// Whether this rod is still needed, and an unblocked word that begins with these letters ends on
// it, whatever that would cost.
pub fn Rod.lies_ahead_of(self, typed: Str, balloons: [Spot]) -> Bool {
  claim result
    == (@word is none and any word in words.all {
      word.starts_with(typed) and spot_after(word) == @spot and steers_clear(word, balloons)
    })

  // The words that end here are in the list, which the prover only finds by a long search.
  prove every word in words.ending_at(@spot) {
    any listed in words.all { listed == word }
  }

  @word is none and any_word_reaches(@spot, typed, balloons, _ => true)
}

// Whether some word that begins with these letters gets to the spot unblocked, and passes the test.
fn any_word_reaches(
  spot: Spot,
  typed: Str,
  balloons: [Spot],
  passes: pure fn(Str) -> Bool,
) -> Bool {
  words.ending_at(spot)
    .any(word => word.starts_with(typed) and not is_blocked(word, balloons) and passes(word))
}

// Whether the word goes on from the typed letters, and ends on this rod, which needs one.
spec fn Rod.is_won_by(self, word: Str, typed: Str) -> Bool {
  @word is none and word.starts_with(typed) and spot_after(word) == @spot
}

// The rods that glow.
pub fn rods_open_to(game: Game, typed: Str) -> List<Rod> {
  claim every rod in result { rods_of(game).has(rod) }

  // Nobody is sent hunting for a word that would be refused.
  claim every rod in result {
    any word: Text {
      rod.is_won_by(word, typed) and if game.refusal(word) returns refusal { refusal is none }
    }
  }

  // Nor does a rod stay dark when a word for it would be accepted.
  claim every rod in rods_of(game) {
    every word: Text {
      if rod.is_won_by(word, typed) and game.refusal(word) returns none { result.has(rod) }
    }
  }

  rods_of(game).filter(rod => rod.word is none and can_afford_to_reach(game, rod.spot, typed))
}

fn can_afford_to_reach(game: Game, spot: Spot, typed: Str) -> Bool {
  claim result == (any word in words.ending_at(spot) {
    word.starts_with(typed)
      and steers_clear(word, game.storm.balloons)
      and game.bolt.cost_of(word) <= game.charge_left()
  })

  any_word_reaches(
    spot,
    typed,
    game.storm.balloons,
    word => game.bolt.cost_of(word) <= game.charge_left(),
  )
}

// The words that no rod needs: those that end in the air, or where an earlier word does.
pub fn stray_words(game: Game) -> List<Text> {
  // Every word that costs charge is either on a rod or here, so the player can always remove it.
  claim every word: Text {
    result.has(word)
      == (game.bolt.words.has(word)
        and not any rod in game.storm.rods { game.word_at(rod) == word })
  }

  rods = rods_of(game)
  game.bolt.words.filter(word => not rods.any(rod => rod.word == word))
}

// How far the rod is from the end of these letters, or none if they've gone too low for it.
pub fn Rod.offset_from(self, typed: Str) -> Spot? {
  tip = spot_after(typed)
  if tip.row >= @spot.row and tip != @spot { return none }
  Spot { column: @spot.column - tip.column, row: @spot.row - tip.row }
}
