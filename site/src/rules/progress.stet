// What's saved between visits. Words are saved, and not bolts, so that whatever is read back has to
// pass the rules again.
import json { Json }
import ./bolt { swapped }
import ./game { Game, Swap }
import ./score { rate }
import ./season { Puzzle, Season, StormNumber }

type StarCount = Int where 0 <= it <= 3

// This is the largest Size.
const most_hints = 1 << 56

// `stars` is the most that the storm has ever earned.
pub data Attempt { words: List<Text> = [], stars: StarCount = 0, hints: Size = 0 }
pub Attempt is Json

pub data Progress { latest: StormNumber = 1, attempts: Map<Int, Attempt> = Map() }
pub Progress is Json

pub fn Progress.attempt(self, number: Int) -> Attempt { @attempts.get(number) else Attempt {} }

pub fn Progress.stars_in(self, season: Season) -> Int {
  season.storms().sum(number => Int(@attempt(number).stars))
}

// A move in one storm costs no stars, and changes no hints and no other storm.
spec fn keeps_the_rest(before: Progress, after: Progress, number: Int) -> Bool {
  after.attempt(number).stars >= before.attempt(number).stars
    and after.attempt(number).hints == before.attempt(number).hints
    and every other: Int {
      other == number or after.attempt(other) == before.attempt(other)
    }
}

// The storm has the stars that it had, or those that its saved words earn if that's more.
spec fn has_due_stars(before: Progress, after: Progress, puzzle: Puzzle) -> Bool {
  (was, now) = (before.attempt(puzzle.number), after.attempt(puzzle.number))
  any game: Game {
    identical(game.storm, puzzle.storm)
      and game.bolt.words == now.words
      and now.stars == max(Int(was.stars), stars_due(game))
  }
}

pub type Receipt = added(cost: Int) | swapped(Swap)

// Plays a word on the saved bolt, by a swap if its rod has a word, or returns none if it's refused.
// `seen` has the words that the player was shown, which may lack some that another tab has saved.
pub fn Progress.add_or_swap(edit self, puzzle: Puzzle, word: Str, seen: [Text]) -> Receipt? {
  claim keeps_the_rest(old self, self, puzzle.number)
  claim if result is none {
    identical(self, old self)
  } else {
    has_due_stars(old self, self, puzzle)
  }

  claim if Game.after(puzzle.storm, (old self).attempt(puzzle.number).words) returns saved {
    match saved.swap_for(word) {
      some(swap) if seen.has(swap.replaced) and swap.cost <= saved.charge_left() + swap.refund =>
        result == :swapped(swap)
          and @attempt(puzzle.number).words == swapped(saved.bolt.words, swap.replaced, word)
      none if saved.refusal(word) is none => result == :added(saved.bolt.cost_of(word))
        and @attempt(puzzle.number).words == saved.bolt.words + [word]
      else => result is none
    }
  }

  // It erases no word that the player hadn't seen.
  claim if Game.after(puzzle.storm, (old self).attempt(puzzle.number).words) returns saved {
    every other in saved.bolt.words { @attempt(puzzle.number).words.has(other) or seen.has(other) }
  }

  var game = Game.after(puzzle.storm, @attempt(puzzle.number).words)
  if game.swap_for(word) is some(swap) {
    if not seen.has(swap.replaced) or not game.swap(word) { return none }
    @record(puzzle.number, game)
    return :swapped(swap)
  }

  cost = game.bolt.cost_of(word)
  if not game.add(word) { return none }
  @record(puzzle.number, game)
  :added(cost)
}

// Takes a word out of the saved bolt, and returns its refund.
pub fn Progress.take_back(edit self, puzzle: Puzzle, word: Str) -> Int {
  claim keeps_the_rest(old self, self, puzzle.number)
  claim has_due_stars(old self, self, puzzle)
  claim if Game.after(puzzle.storm, (old self).attempt(puzzle.number).words) returns saved {
    result == saved.bolt.refund_for(word)
      and @attempt(puzzle.number).words == saved.bolt.words.filter(other => other != word)
  }

  var game = Game.after(puzzle.storm, @attempt(puzzle.number).words)
  refund = game.bolt.refund_for(word)
  spec before = game.bolt.words
  game.take_back(word)

  // Another tab may have removed the word already.
  prove before.has(word) or game.bolt.words == before
  @record(puzzle.number, game)
  refund
}

// The cheapest bolt earns three stars, one within 2 of it earns two, and any other win earns one.
spec fn stars_due(game: Game) -> Int {
  (spent, least) = (game.bolt.spent(), game.storm.answer.spent())
  if game.is_won() { 1 + Int(spent <= least + 2) + Int(spent <= least) } else { 0 }
}

// A move adds at most one word, takes one out, or swaps one for another.
spec fn is_one_move(before: [Text], after: [Text]) -> Bool {
  (after.starts_with(before) and after.size <= before.size + 1)
    or any word in before { after == before.filter(other => other != word) }
    or any replaced in before {
      any word in after { after == swapped(before, replaced, word) }
    }
}

fn Progress.record(edit self, number: StormNumber, game: Game) {
  // It's one move on from the saved words, so it isn't some tab's stale copy of the bolt.
  proved require if Game.after(game.storm, @attempt(number).words) returns saved {
    is_one_move(saved.bolt.words, game.bolt.words)
  }

  claim @attempt(number).words == game.bolt.words and @latest == number

  // Only a win earns stars, and a storm keeps the most that it has earned.
  spec before = (old self).attempt(number)
  claim @attempt(number).stars == max(Int(before.stars), stars_due(game))

  // Nothing else changes.
  claim @attempt(number).hints == before.hints
  claim every other: Int {
    other == number or @attempt(other) == (old self).attempt(other)
  }

  @latest = number
  edit attempt = @attempts.get_or_insert(number, Attempt {})
  attempt.words = game.bolt.words
  if game.is_won() {
    attempt.stars = max(attempt.stars, rate(game.bolt.spent() - game.storm.answer.spent()).stars)
  }
}

pub fn Progress.count_hint(edit self, number: StormNumber) {
  // No save that can be read stops the player from getting a hint.
  claim never panics

  spec before = (old self).attempt(number)
  claim @attempt(number).hints == min(before.hints + 1, most_hints)

  // A hint costs no stars, and nothing else changes either.
  claim @attempt(number).stars == before.stars and @attempt(number).words == before.words
  claim every other: Int {
    other == number or @attempt(other) == (old self).attempt(other)
  }

  claim @latest == old @latest

  edit attempt = @attempts.get_or_insert(number, Attempt {})
  if attempt.hints < most_hints { attempt.hints += 1 }
}
