// The storms that have no balloons. Each is worked out as it opens, by dice that its number seeds.
import random
import ./path { Spot }
import ./season { Season }
import ./solver
import ./storm { Storm, rod_count, rod_gap }
import ./words

type Number = Int where Season.first.first_storm <= it <= Season.first.last_storm

const farthest_column = 9

// The first storm teaches the game, so its words are chosen by hand.
const first_words: List<Text> = ["STARE", "STOW", "STORM", "STORK", "STICKY"]

pub fn generated_storm(number: Number, spare: u8) -> Storm {
  claim result.spare() == spare and result.balloons.is_empty()

  var dice = random.new(number)
  loop {
    known = if number == Season.first.first_storm {
      first_words
    } else {
      solver.cheapest_words(scatter_rods(edit dice), []) else continue
    }

    if Storm.around(known, spare) is some(made) and is_worth_playing(made) { return made }
  }
}

fn scatter_rods(edit dice: random.Rng) -> List<Spot> {
  leeway = 2 * farthest_column - (rod_count - 1) * rod_gap
  shifts = List.filled_by(rod_count, _ => dice.between(0, leeway)).sorted()
  List.filled_by(rod_count, i => Spot {
    column: i * rod_gap + shifts[i] - farthest_column,
    row: dice.between(words.shortest, words.longest),
  })
}

fn is_worth_playing(made: Storm) -> Bool {
  has_one_trunk = made.answer.segments.count(segment => segment.size == 1) == 1
  has_every_height = Set.of(made.rods.map(rod => rod.row)).size == 3
  needs_sharing = made.charge <= made.rods.sum(rod => rod.row) - 4
  has_one_trunk and has_every_height and needs_sharing
}
