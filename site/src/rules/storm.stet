// A storm is one puzzle: five rods, and the charge with which to reach them.
import ./bolt { Bolt }
import ./path { Spot, spot_after }
import ./words

pub const rod_count = 5

pub type Storm {
  pub readonly rods: List<Spot>,
  pub readonly charge: Int,
  pub readonly answer: Bolt,
}
  // Each rod stands where a listed word ends, and the charge covers those words together.
  claim @rods.size == rod_count and @answer.words.size == rod_count
  claim every i in 0..rod_count { spot_after(@answer.words[i]) == @rods[i] }
  claim every word in @answer.words { words.is_listed(word) }
  claim @answer.spent() <= @charge

// Puts a rod at the end of each word, and allows `spare` more charge than the words need. This is
// the only way to make a storm.
pub fn Storm.around(known: [Text], spare: u8) -> Storm? {
  claim (result is not none)
    == (known.size == rod_count and known.all(word => words.is_listed(word)))
  claim if result is some(storm) { storm.answer.words == known }

  if known.size != rod_count or not known.all(word => words.is_listed(word)) { return none }
  answer = Bolt.of(known)
  Storm { rods: known.map(word => spot_after(word)), charge: answer.spent() + spare, answer }
}
