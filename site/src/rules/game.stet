// A game is a storm, and the bolt that the player has grown in it.
import ./balloons { is_blocked, steers_clear }
import ./bolt { Bolt, a_part_costs_no_more, swapped }
import ./path { Spot, spot_after }
import ./storm { Storm }
import ./words

pub type Refusal = not_listed | already_there | blocked | too_costly

// The word that a swap takes off a rod, what that gives back, and what the new word then costs.
pub data Swap { replaced: Text, refund: Int, cost: Int }

pub type Game { pub readonly storm: Storm, pub readonly bolt: Bolt }
  claim @bolt.spent() <= @storm.charge
  claim every word in @bolt.words { words.is_listed(word) }
  claim every word in @bolt.words { steers_clear(word, @storm.balloons) }
  claim @bolt.words.all_distinct(word => word)

pub fn Game.new(take storm: Storm) -> Game { Game { storm, bolt: Bolt() } }

// Whether these words are all listed and unblocked, and are all in some bolt that the charge
// covers.
spec fn are_allowed(storm: Storm, played: [Text]) -> Bool {
  played.all(word => words.is_listed(word) and steers_clear(word, storm.balloons))
    and any whole: Bolt { whole.has_all(played) and whole.spent() <= storm.charge }
}

// Whether this word is listed and unblocked, and the charge covers it along with all of the bolt's.
spec fn Game.has_room_for(self, word: Str) -> Bool {
  words.is_listed(word) and steers_clear(word, @storm.balloons) and any whole: Bolt {
    whole.has_all(@bolt.words) and whole.words.has(word) and whole.spent() <= @storm.charge
  }
}

// Adds the words in turn, and passes over any that's refused.
pub fn Game.after(storm: Storm, played: [Text]) -> Game {
  claim identical(result.storm, storm)
  claim every word in result.bolt.words { played.has(word) }
  claim if are_allowed(storm, played) { result.bolt.has_all(played) }

  // A word that's refused takes no other with it.
  claim every word in played { result.bolt.words.has(word) or not result.has_room_for(word) }

  spec is_faultless = are_allowed(storm, played) and played.all_distinct(word => word)
  claim if is_faultless { result.bolt.words == played }

  var game = Game(storm)
  for done, word in played {
    invariant identical(game.storm, storm)
    invariant every kept in game.bolt.words { played.has(kept) }
    invariant if are_allowed(storm, played) { game.bolt.has_all(played[..done]) }
    invariant every seen in played[..done] {
      game.bolt.words.has(seen) or not game.has_room_for(seen)
    }

    invariant if is_faultless { game.bolt.words == played[..done] }

    _ = game.add(word)
  }

  game
}

pub fn Game.charge_left(self) -> Int {
  claim result >= 0 and result + @bolt.spent() == @storm.charge

  @storm.charge - @bolt.spent()
}

// Why this word can't be played, if it can't.
pub fn Game.refusal(self, word: Str) -> Refusal? {
  // A word is only refused for a reason that's true, and a balloon comes before the cost.
  spec is_clear = steers_clear(word, @storm.balloons)
  spec is_affordable = @bolt.spent() + @bolt.cost_of(word) <= @storm.charge
  claim match result {
    none => words.is_listed(word) and not @bolt.words.has(word) and is_clear and is_affordable
    some(:not_listed) => not words.is_listed(word)
    some(:already_there) => @bolt.words.has(word)
    some(:blocked) => words.is_listed(word) and not is_clear
    some(:too_costly) => is_clear and not is_affordable
  }

  if not words.is_listed(word) { return :not_listed }
  if @bolt.words.has(word) { return :already_there }
  if is_blocked(word, @storm.balloons) { return :blocked }
  if @bolt.cost_of(word) > @charge_left() { return :too_costly }
  none
}

// Adds the word, and never swaps, since saves and hints rely on every other word staying. Returns
// false if it's refused.
pub fn Game.add(edit self, word: Str) -> Bool {
  claim result == (old @refusal(word) is none)
  claim if result { @bolt.words == old @bolt.words + [word] } else { identical(self, old self) }
  claim if result {
    @charge_left() == old @charge_left() - old @bolt.cost_of(word)
  }

  claim identical(@storm, old @storm)

  if @refusal(word) is not none { return false }
  @bolt.add(word)
  true
}

pub fn Game.take_back(edit self, word: Str) {
  claim @bolt.words == (old @bolt.words).filter(other => other != word)
  claim @charge_left() == old @charge_left() + old @bolt.refund_for(word)
  claim identical(@storm, old @storm)

  // A rod that another word reaches is still reached.
  claim every other in old @bolt.words { other == word or @reaches(spot_after(other)) }

  @bolt.remove(word)
}

// The swap that this word asks for, whether or not the charge covers it.
pub fn Game.swap_for(self, word: Str) -> Swap? {
  spec spot = spot_after(word)
  claim (result is not none)
    == (words.is_listed(word)
      and steers_clear(word, @storm.balloons)
      and not @bolt.words.has(word)
      and @storm.rods.has(spot)
      and @reaches(spot))

  // The new word pays again for any letters that only the old one lit, since they were refunded.
  claim if result is some(swap) {
    @word_at(spot) == swap.replaced
      and swap.refund == @bolt.refund_for(swap.replaced)
      and swap.cost == @bolt.without(swap.replaced).cost_of(word)
  }

  if @refusal(word) is some(reason) and reason != :too_costly { return none }
  if not @storm.rods.has(spot_after(word)) { return none }
  replaced = try @word_at(spot_after(word))
  Swap { replaced, refund: @bolt.refund_for(replaced), cost: @bolt.without(replaced).cost_of(word) }
}

pub fn Game.can_afford(self, swap: Swap) -> Bool { swap.cost <= @charge_left() + swap.refund }

// Puts the word on its rod in place of the one that's there. Returns false if it asks for no swap,
// or the charge is short.
pub fn Game.swap(edit self, word: Str) -> Bool {
  claim match old @swap_for(word) {
    some(swap) if swap.cost <= old @charge_left() + swap.refund => result
      and @bolt.words == swapped(old @bolt.words, swap.replaced, word)
      and @charge_left() == old @charge_left() + swap.refund - swap.cost
    else => not result and identical(self, old self)
  }

  claim identical(@storm, old @storm)

  // No stray gets the rod ahead of the new word, and no other rod's word changes.
  claim if result { @word_at(spot_after(word)) == word }
  claim every rod in @storm.rods {
    rod == spot_after(word) or @word_at(rod) == (old self).word_at(rod)
  }

  // The old word leaves the bolt, and takes no other with it.
  claim every other in old @bolt.words {
    @bolt.words.has(other) == not (result and (old self).word_at(spot_after(word)) == other)
  }

  swap = @swap_for(word) else return false
  if not @can_afford(swap) { return false }
  @bolt.swap(swap.replaced, word)
  true
}

// A word reaches a rod by ending on its tip. Passing through isn't enough.
pub fn Game.word_at(self, rod: Spot) -> Text? {
  // Of the words that end there, it's the one that was played first.
  claim result == @bolt.words.filter(word => spot_after(word) == rod).first()

  @bolt.words.first_where(word => spot_after(word) == rod)
}

pub fn Game.reaches(self, rod: Spot) -> Bool { @word_at(rod) is not none }

pub fn Game.is_won(self) -> Bool {
  claim result == (every rod in @storm.rods {
    any word in @bolt.words { spot_after(word) == rod }
  })

  @storm.rods.all(rod => @reaches(rod))
}

// No player is ever set a storm that can't be won: playing its known words wins it.
pub proof fn every_storm_can_be_won(storm: Storm) {
  claim if Game.after(storm, storm.answer.words) returns game { game.is_won() }
}

// However a game was come by, no letter of its bolt is where a balloon hangs.
pub proof fn no_letter_lies_on_a_balloon(game: Game) {
  claim every balloon in game.storm.balloons {
    every segment in game.bolt.segments { spot_after(segment) != balloon }
  }
}

// The page keeps only a game's words, and plays them again after each move. That gives the same
// words in the same order, for the same charge, and each rod keeps its word.
pub proof fn replaying_changes_nothing(game: Game) {
  claim if Game.after(game.storm, game.bolt.words) returns again {
    again.bolt.words == game.bolt.words and again.bolt.spent() == game.bolt.spent()
  }

  claim if Game.after(game.storm, game.bolt.words) returns again {
    every rod in game.storm.rods { again.word_at(rod) == game.word_at(rod) }
  }

  if Game.after(game.storm, game.bolt.words) returns again {
    a_part_costs_no_more(again.bolt, game.bolt)
    a_part_costs_no_more(game.bolt, again.bolt)
  }
}
