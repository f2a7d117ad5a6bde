// What the picture remembers between frames. It only ever chases the game, so no move has to wait
// for an animation, and none can leave it showing the wrong thing.
import ../rules/bolt { beginnings }
import ../rules/game { Game }
import ../rules/path { spot_after }
import ./layout { usual_reach }
import ./shapes { parent_of }

const segments_a_second = 11.0

pub type Motion {
  // How much of each segment shows, from 0 to 1.
  pub readonly growth: Map<Text, F64> = Map(),
  // The seconds since each word joined the bolt.
  pub readonly word_ages: Map<Text, F64> = Map(),
  pub readonly reach: F64 = usual_reach,
  // The seconds since the last rod was reached, while the game is won.
  pub readonly flash_age: F64? = none,
}

pub fn Motion.new() -> Motion { Motion {} }

// `leader` is the word that's being typed, as far as it can be drawn.
pub fn Motion.advance(edit self, game: Game, leader: Str, seconds: F64) {
  var wanted = copy game.bolt.segments
  wanted.extend(beginnings(leader))
  @grow(wanted, seconds * segments_a_second)
  @zoom(wanted, seconds)
  @word_ages = Map.of(game.bolt.words, word => (word, (@word_ages.get(word) else 0.0) + seconds))
  @flash_age = if game.is_won() { (@flash_age else 0.0) + seconds } else { none }
}

// The segments that show in full, and so have their letters.
pub fn Motion.grown(self) -> List<Text> { @growth.filter((_, share) => share == 1.0).keys() }

pub fn Motion.restart_flash(edit self) { @flash_age = none }

// A segment starts once the one above it is whole.
fn Motion.grow(edit self, wanted: Set<Text>, step: F64) {
  for segment, edit share in @growth {
    if not wanted.has(segment) { share -= step }
  }

  @growth.retain((_, share) => share > 0.0)
  for segment in wanted {
    if segment.size == 1 or @growth.get(parent_of(segment)) == 1.0 {
      @growth[segment] = min((@growth.get(segment) else 0.0) + step, 1.0)
    }
  }
}

// Pulls back if a word strays toward the edge of the sky.
fn Motion.zoom(edit self, wanted: Set<Text>, seconds: F64) {
  farthest = wanted.map(segment => spot_after(segment).column.abs()).max() else 0
  goal = max(usual_reach, F64(farthest) + 1.0)
  @reach += (goal - @reach) * min(seconds * 6.0, 1.0)
}
