// The numbered storms. A number always gives the same storm, so it can be saved or shared.
import random
import ./path { Spot }
import ./second_season
import ./solver
import ./storm { Storm, rod_count, rod_gap }
import ./words

pub const storm_count = 150
pub type StormNumber = Int where 1 <= it <= storm_count

pub table Season | title: Str                | first_storm: StormNumber | last_storm: StormNumber {
  first          | "First season"            | 1                        | 100
  second         | "Second season: balloons" | 101                      | 150
}

pub fn Season.storms(self) -> List<StormNumber> {
  var numbers = List<StormNumber>()
  for number in @first_storm..=@last_storm { numbers.push(number) }
  numbers
}

pub fn Season.has(self, number: Int) -> Bool { @first_storm <= number <= @last_storm }

const farthest_column = 9

// The first storm teaches the game, so its words are chosen by hand.
const first_words: List<Text> = ["STARE", "STOW", "STORM", "STORK", "STICKY"]

// How much more charge a storm gives than its cheapest bolt needs.
table spare_charge(number: StormNumber) -> u8 {
  1..=5     => 5
  6..=20    => 4
  21..=60   => 3
  61..=100  => 2
  101..=105 => 4
  106..=125 => 3
  else      => 2
}

pub fn storm_numbered(number: StormNumber) -> Storm {
  claim result.spare() == spare_charge(number)
  claim if number <= 100 { result.balloons.is_empty() }

  if Season.second.has(number) {
    return second_season.storm_numbered(number, spare_charge(number))
  }

  var dice = random.new(number)
  loop {
    known = if number == 1 {
      first_words
    } else {
      solver.cheapest_words(scatter_rods(edit dice), []) else continue
    }

    if Storm.around(known, spare_charge(number)) is some(made) and is_worth_playing(made) {
      return made
    }
  }
}

// A storm and its own number, so that a move in one storm can't be saved under another's.
pub type Puzzle { pub readonly number: StormNumber, pub readonly storm: Storm }

pub fn Puzzle.new(number: StormNumber) -> Puzzle {
  Puzzle { number, storm: storm_numbered(number) }
}

fn scatter_rods(edit dice: random.Rng) -> List<Spot> {
  leeway = 2 * farthest_column - (rod_count - 1) * rod_gap
  shifts = List.filled_by(rod_count, _ => dice.between(0, leeway)).sorted()
  List.filled_by(rod_count, i => Spot {
    column: i * rod_gap + shifts[i] - farthest_column,
    row: dice.between(words.shortest, words.longest),
  })
}

fn is_worth_playing(made: Storm) -> Bool {
  has_one_trunk = made.answer.segments.count(segment => segment.size == 1) == 1
  has_every_height = Set.of(made.rods.map(rod => rod.row)).size == 3
  needs_sharing = made.charge <= made.rods.sum(rod => rod.row) - 4
  has_one_trunk and has_every_height and needs_sharing
}

// Within a season, a later storm never has more charge to spare. Each has room for a two-star bolt.
pub proof fn spare_charge_never_rises(earlier: StormNumber, later: StormNumber) {
  require earlier <= later and (later <= 100 or earlier > 100)

  claim if storm_numbered(earlier) returns easier and storm_numbered(later) returns harder {
    2 <= harder.spare() <= easier.spare()
  }
}
