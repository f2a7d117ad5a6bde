// A storm is one puzzle: five rods, the charge with which to reach them, and any balloons.
import ./balloons { is_blocked, steers_clear }
import ./bolt { Bolt }
import ./path { Spot, spot_after }
import ./words

pub const rod_count = 5

// Rods stand at least this many columns apart, to leave room for their towers.
pub const rod_gap = 3

pub type Storm {
  pub readonly rods: List<Spot>,
  pub readonly balloons: List<Spot>,
  pub readonly charge: Int,
  pub readonly answer: Bolt,
}
  // Each rod stands where a listed word ends, and the charge covers those words together.
  claim @rods.size == rod_count and @answer.words.size == rod_count
  claim every i in 0..rod_count { spot_after(@answer.words[i]) == @rods[i] }
  claim every word in @answer.words { words.is_listed(word) }
  claim @answer.spent() <= @charge
  // No balloon is in their way.
  claim every word in @answer.words { steers_clear(word, @balloons) }
  // The rods go from left to right, as their towers do.
  claim every i in 1..rod_count { @rods[i].column - @rods[i - 1].column >= rod_gap }

fn end_far_apart(known: [Text]) -> Bool {
  claim result == (every i in 1..known.size {
    spot_after(known[i - 1]).column + rod_gap <= spot_after(known[i]).column
  })

  for i in 1..known.size {
    if spot_after(known[i]).column - spot_after(known[i - 1]).column < rod_gap { return false }
  }

  true
}

// Puts a rod at the end of each word, and allows `spare` more charge than the words need. This is
// the only way to make a storm.
pub fn Storm.around(known: [Text], spare: u8, balloons: [Spot] = []) -> Storm? {
  claim (result is not none)
    == (known.size == rod_count
      and known.all(word => words.is_listed(word))
      and known.all(word => steers_clear(word, balloons))
      and end_far_apart(known))
  claim if result is some(storm) { storm.answer.words == known and storm.spare() == spare }
  claim if result is some(storm) { storm.balloons == balloons }

  if known.size != rod_count or not known.all(word => words.is_listed(word)) { return none }
  if known.any(word => is_blocked(word, balloons)) or not end_far_apart(known) { return none }
  answer = Bolt.of(known)
  rods = known.map(word => spot_after(word))
  Storm { rods, balloons, charge: answer.spent() + spare, answer }
}

// How much more charge there is than the known words need.
pub spec fn Storm.spare(self) -> Int { @charge - @answer.spent() }

// A win takes five different words, since no two rods are on one spot.
pub proof fn no_word_reaches_two_rods(storm: Storm, word: Str) {
  claim storm.rods.count(rod => rod == spot_after(word)) <= 1
}
