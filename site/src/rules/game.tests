import ./season { storm_numbered }

// These need S, ST, STO, STOR, STORM, STORK, STA, STAG, STOW, STON and STONY, which make 11.
const known: List<Text> = ["STAG", "STOW", "STORM", "STORK", "STONY"]

fn sample(spare: u8) -> Storm {
  Storm.around(known, spare) else panic("these are five listed words")
}

expect sample(0).rods.map(rod => (rod.column, rod.row))
  == [(-7, 4), (-4, 4), (-1, 5), (2, 5), (5, 5)]

expect sample(0).charge == 11 and sample(3).charge == 14
expect Storm.around(known[..4], 0) is none
expect Storm.around(["STAG", "STOW", "STORM", "STORK", "STOOY"], 0) is none

test "rods can't share a spot, crowd each other or stand out of order" {
  expect Storm.around(["STARE", "START", "STORM", "STORK", "STONY"], 0) is none
  expect Storm.around(["STORM", "STORM", "STORM", "STORM", "STORM"], 0) is none
  expect Storm.around(["STAG", "STOW", "STORM", "STORK", "STOOL"], 0) is none
  expect Storm.around(known.reversed(), 0) is none
}

test "the last rod wins, even with the last of the charge" {
  var game = Game.after(sample(0), known[..4])
  expect not game.is_won() and game.charge_left() == 2
  expect game.add("STONY")
  expect game.is_won() and game.charge_left() == 0
}

test "a word is refused if it's unlisted, a repeat, or one letter too costly" {
  game = Game.after(sample(0), known[..4])
  expect game.refusal("STOOZ") == :not_listed and game.refusal("") == :not_listed
  expect game.refusal("STORM") == :already_there
  expect game.refusal("STEAM") == :too_costly
  expect game.refusal("STEM") is none
}

test "taking a word back refunds only its own letters" {
  var game = Game.after(sample(0), known)
  game.take_back("STORM")
  expect game.charge_left() == 1 and not game.is_won()
  expect game.word_at(Spot { column: 2, row: 5 }) == "STORK"
  game.take_back("STORM")
  expect game.charge_left() == 1
}

test "a word that passes through a rod's tip doesn't reach it" {
  expect not Game.after(sample(0), ["STORMY"]).reaches(Spot { column: -1, row: 5 })
}

test "replaying leaves out whatever breaks the rules" {
  game = Game.after(sample(0), ["STORM", "STORM", "ÉCLAIR", "", "BREEZE", "CLOUD"])
  expect game.bolt.words == ["STORM", "BREEZE"]
}

test "a rod shows its earliest word, through a replay and until that's taken back" {
  var game = Game.after(sample(0), ["START", "STARE"])
  expect game.word_at(spot_after("STARE")) == "START"
  game.take_back("START")
  expect game.add("START")
  expect Game.after(game.storm, game.bolt.words).word_at(spot_after("START")) == "STARE"
}

// Storm 101 has the first storm's rods and charge, with balloons where C and STO land.
pub fn among_balloons(played: [Text]) -> Game { Game.after(storm_numbered(101), played) }

test "a blocked word is refused for no charge, and for that reason before its cost" {
  var game = among_balloons(["STARE", "STICKY", "LIGHT"])
  expect game.refusal("STORM") == :blocked and game.refusal("STOZ") == :not_listed
  expect game.refusal("CLOUDY") == :blocked and game.refusal("BREEZE") == :too_costly
  expect not game.add("STORM")
  expect game.charge_left() == 5
}

test "replaying leaves out a blocked word, and no other" {
  game = among_balloons(["STEAD", "STORM", "SNAG"])
  expect game.bolt.words == ["STEAD", "SNAG"] and game.charge_left() == 11
}

pub fn first_storm(played: [Text]) -> Game { Game.after(storm_numbered(1), played) }

test "a swap refunds the old word's own letters, even those that the new word pays for again" {
  expect first_storm(["STORM", "FLEA"]).swap_for("STOW")
    == Swap { replaced: "FLEA", refund: 4, cost: 1 }
  expect first_storm(["STARE"]).swap_for("START") == Swap { replaced: "STARE", refund: 5, cost: 5 }
  expect first_storm(["STORM", "STARE"]).swap_for("START")
    == Swap { replaced: "STARE", refund: 3, cost: 3 }
}

test "a swap can take the last of the charge, and one that needs 1 more changes nothing" {
  played: List<Text> = ["STORM", "STORK", "DRESS", "BANG"]
  var game = first_storm(played)
  expect game.swap("EIGHT")
  expect game.bolt.words == ["STORM", "EIGHT", "DRESS", "BANG"] and game.charge_left() == 0
  game = first_storm(played + ["STORMY"])
  expect not game.swap("EIGHT")
  expect game.bolt.words == played + ["STORMY"] and game.charge_left() == 3
}

// SGAN, STOW and FORT end on the Windmill, STUB ends where the stray STEM does, and STEAK's rod is
// free.
test "a word swaps nothing if it's unlisted, blocked or a repeat, or ends on no other word's rod" {
  game = among_balloons(["FORT", "STEM"])
  expect game.swap_for("SNAG") is not none and game.refusal("STUB") is none
  expect game.swap_for(each("SGAN", "STOW", "FORT", "STUB", "STEAK", "")) is none
}

test "a swap takes the rod ahead of a stray that ends there too, and a replay swaps nothing" {
  var game = first_storm(["STARE", "STORM", "START"])
  expect game.swap_for("START") is none
  expect game.swap("DRESS")
  expect first_storm(game.bolt.words).bolt.words == ["DRESS", "STORM", "START"]
}
