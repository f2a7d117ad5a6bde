// Hints build on the player's own bolt, and only ask for a word back when it can't be finished.
import ./bolt { Bolt, beginnings }
import ./game { Game }
import ./path { Spot, spot_after }
import ./solver
import ./words

pub type Hint = type_letters(Text) | remove(Text)

fn needed_rods(game: Game) -> List<Spot> { game.storm.rods.filter(rod => not game.reaches(rod)) }

// The cheapest words that would reach the rods that are left.
fn finishing_words(game: Game) -> List<Text> {
  solver.cheapest_words(needed_rods(game), game.storm.balloons, game.bolt)
    else panic("an unblocked word ends on every rod")
}

fn least_total(game: Game) -> Int { Bolt.of(game.bolt.words + finishing_words(game)).spent() }

// Whether the game can be won without removing a word.
pub fn can_finish(game: Game) -> Bool { least_total(game) <= game.storm.charge }

// Gives away one letter more than the player has typed or paid for. It's none once the game is won.
pub fn next_hint(game: Game, typed: Str) -> Hint? {
  if not can_finish(game) { return :remove(word_to_remove(game)) }
  goal = try word_to_spell(game, typed)
  step =
    beginnings(goal).first_where(it => not typed.starts_with(it) and not game.bolt.segments.has(it))
  :type_letters(step else goal)
}

// A word of some cheapest finish, which begins with the typed letters if any does.
fn word_to_spell(game: Game, typed: Str) -> Text? {
  nearest =
    try finishing_words(game).max_by(word => beginnings(word).count(it => typed.starts_with(it)))
  if nearest.starts_with(typed) { return nearest }

  // The search finds only one of the cheapest finishes, and the player may be typing another.
  (needed, least) = (needed_rods(game), least_total(game))
  for word in words.starting_with(typed) {
    if not needed.has(spot_after(word)) { continue }
    var grown = copy game
    if grown.add(word) and least_total(grown) == least { return word }
  }

  nearest
}

// Takes out the costliest words until the rest can be finished, and then puts back those that still
// fit. Two bad words can share their cost, so the first to be taken out may have been a good one.
fn word_to_remove(stuck: Game) -> Text {
  var game = copy stuck, removed = List<Text>()
  while not can_finish(game) {
    word = costliest_word(game) else panic("an empty bolt can be finished")
    game.take_back(word)
    removed.push(word)
  }

  for word in removed {
    _ = game.add(word)
    if not can_finish(game) { return word }
  }

  panic("the whole bolt can't be finished")
}

// The word without which the rods can be reached most cheaply.
fn costliest_word(game: Game) -> Text? {
  game.bolt.words.min_by(word => {
    var without = copy game
    without.take_back(word)
    least_total(without)
  })
}
