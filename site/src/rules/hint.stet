// Hints build on the player's own bolt, and only ask for a word back when it can't be finished.
import ./bolt { Bolt, beginnings }
import ./game { Game }
import ./solver

pub type Hint = type_letters(Text) | remove(Text)

// The cheapest words that would reach the rods that are left.
fn finishing_words(game: Game) -> List<Text> {
  needed = game.storm.rods.filter(rod => not game.reaches(rod))
  solver.cheapest_words(needed, game.bolt) else panic("a listed word ends on every rod")
}

fn least_total(game: Game) -> Int { Bolt.of(game.bolt.words + finishing_words(game)).spent() }

// Whether the game can be won without removing a word.
pub fn can_finish(game: Game) -> Bool { least_total(game) <= game.storm.charge }

// Gives away one letter more than the player has typed or paid for. It's none once the game is won.
pub fn next_hint(game: Game, typed: Str) -> Hint? {
  if not can_finish(game) { return :remove(try costliest_word(game)) }
  goal =
    try finishing_words(game).max_by(word => beginnings(word).count(it => typed.starts_with(it)))
  step =
    beginnings(goal).first_where(it => not typed.starts_with(it) and not game.bolt.segments.has(it))
  :type_letters(step else goal)
}

// The word without which the rods can be reached most cheaply.
fn costliest_word(game: Game) -> Text? {
  game.bolt.words.min_by(word => {
    var without = copy game
    without.take_back(word)
    least_total(without)
  })
}
