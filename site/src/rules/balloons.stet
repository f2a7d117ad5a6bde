// A balloon hangs on one spot, and blocks any word that has a letter land there.
import ./bolt { is_beginning_of }
import ./path { Spot, spot_after }
import ./words

// Whether none of these letters lands on a balloon. What they pass between rows doesn't matter.
pub spec fn steers_clear(letters: Str, balloons: [Spot]) -> Bool {
  every beginning: Text {
    if is_beginning_of(beginning, letters) { not balloons.has(spot_after(beginning)) }
  }
}

// The letters up to the first that lands on a balloon, if any does.
pub fn first_hit(letters: Str, balloons: [Spot]) -> Text? {
  claim (result is none) == steers_clear(letters, balloons)
  claim if result is some(hit) {
    is_beginning_of(hit, letters) and balloons.has(spot_after(hit)) and every other: Text {
      if is_beginning_of(other, letters) and balloons.has(spot_after(other)) {
        hit.size <= other.size
      }
    }
  }

  // The search asks about hundreds of words, and most storms have no balloons.
  if balloons.is_empty() { return none }
  for size in 1..=letters.size {
    beginning = letters.bytes[..size].utf8() else continue
    if balloons.has(spot_after(beginning)) { return beginning }
  }

  none
}

pub fn is_blocked(letters: Str, balloons: [Spot]) -> Bool {
  claim result == not steers_clear(letters, balloons)

  first_hit(letters, balloons) is not none
}

// The bolt follows the typing only as far as some listed word does, and stops at a balloon.
pub fn leader_of(typed: Str, balloons: [Spot]) -> Text {
  known = words.known_part(typed)
  first_hit(known, balloons) else known
}
