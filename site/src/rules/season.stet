// The numbered storms. A number always gives the same storm, so it can be saved or shared.
// Each season makes its storms in a file of its own, and this has what they share.
import ./first_season
import ./second_season
import ./storm { Storm }

pub const storm_count = 150
pub type StormNumber = Int where 1 <= it <= storm_count

pub table Season | title: Str                | first_storm: StormNumber | last_storm: StormNumber {
  first          | "First season"            | 1                        | 100
  second         | "Second season: balloons" | 101                      | storm_count
}

pub fn Season.storms(self) -> List<StormNumber> {
  var numbers = List<StormNumber>()
  for number in @first_storm..=@last_storm { numbers.push(number) }
  numbers
}

pub fn Season.has(self, number: Int) -> Bool { @first_storm <= number <= @last_storm }

// How much more charge a storm gives than its cheapest bolt needs.
table spare_charge(number: StormNumber) -> u8 {
  1..=5     => 5
  6..=20    => 4
  21..=60   => 3
  61..=100  => 2
  101..=105 => 4
  106..=125 => 3
  else      => 2
}

pub fn storm_numbered(number: StormNumber) -> Storm {
  claim result.spare() == spare_charge(number)
  claim if number <= 100 { result.balloons.is_empty() }

  spare = spare_charge(number)
  if Season.first.has(number) {
    first_season.generated_storm(number, spare)
  } else {
    second_season.planned_storm(number, spare)
  }
}

// A storm and its own number, so that a move in one storm can't be saved under another's.
pub type Puzzle { pub readonly number: StormNumber, pub readonly storm: Storm }

pub fn Puzzle.new(number: StormNumber) -> Puzzle {
  Puzzle { number, storm: storm_numbered(number) }
}

// Within a season, a later storm never has more charge to spare. Each has room for a two-star bolt.
pub proof fn spare_charge_never_rises(earlier: StormNumber, later: StormNumber) {
  require earlier <= later and (later <= 100 or earlier > 100)

  claim if storm_numbered(earlier) returns easier and storm_numbered(later) returns harder {
    2 <= harder.spare() <= easier.spare()
  }
}
