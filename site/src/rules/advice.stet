// What the page says about the letters that have been typed.
import ./balloons { first_hit, is_blocked }
import ./game { Game, Swap }
import ./hint
import ./path { spot_after }
import ./rods { rods_of, rods_open_to }
import ./season { StormNumber }
import ./words

pub type Tone = plain | good | bad
pub data Advice { text: Text, tone: Tone = :plain }

pub fn on_typing(game: Game, typed: Str) -> Advice {
  if game.swap_for(typed) is some(swap) { return on_swap(game, typed, swap) }
  match game.refusal(typed) {
    none => on_playable(game, typed)
    some(:not_listed) | some(:blocked) => on_beginning(game, typed)
    some(:already_there) => Advice { text: "{typed} is already in the bolt." }
    some(:too_costly) => Advice {
      text: "{typed} needs {game.bolt.cost_of(typed)} charge, and you have {game.charge_left()}.",
      tone: :bad,
    }
  }
}

pub fn on_refused(game: Game, typed: Str) -> Advice {
  // A swap that the charge covers is only held back until the player has seen it, so offer it.
  if game.swap_for(typed) is some(swap) { return on_swap(game, typed, swap) }
  hits_balloon = words.can_begin(typed) and is_blocked(typed, game.storm.balloons)
  if words.is_listed(typed) or hits_balloon {
    return Advice { ..on_typing(game, typed), tone: :bad }
  }

  Advice { text: "{typed} isn't in the list, whose words have 4 to 6 letters.", tone: :bad }
}

// What to do next, while nothing is typed. Each season's first storm teaches what's new in it.
pub fn between_words(game: Game, number: StormNumber) -> Advice {
  if not hint.can_finish(game) {
    return Advice { text: "Too little charge is left to finish, so remove a word.", tone: :bad }
  }

  text = match game.bolt.words {
    [] if number == 1 => "Try typing STORM, and watch each letter bend the bolt."
    ["STORM"] if number == 1 => "Now try STORK, which shares its trunk."
    [] if number == 101 => "No letter may land on a balloon. Steer around them."
    [] => "Look for a beginning that keeps many rods glowing."
    else => "Fork from the bolt to reach another rod."
  }

  Advice { text }
}

fn on_playable(game: Game, word: Str) -> Advice {
  cost = game.bolt.cost_of(word)
  rod = rods_of(game).first_where(it => it.spot == spot_after(word)) else return Advice {
    text: "{word} ends on no rod. {prospects(game, word) else "It would cost {cost} charge."}",
  }

  Advice {
    text: "{word} reaches the {rod.tower.title} for {cost} charge. Press Enter.",
    tone: :good,
  }
}

fn on_swap(game: Game, word: Str, swap: Swap) -> Advice {
  Swap { replaced, refund, cost } = swap
  if not game.can_afford(swap) {
    available = game.charge_left() + refund
    return Advice {
      text: "{word} needs {cost} charge, and you'd have {available} without {replaced}.",
      tone: :bad,
    }
  }

  rod = rods_of(game).first_where(it => it.word == replaced) else panic("a swap is on a rod")
  Advice {
    text: "{word} replaces {replaced} on the {rod.tower.title}: {refund} back, {cost} to pay. "
      + "Press Enter.",
    tone: :good,
  }
}

fn on_beginning(game: Game, typed: Str) -> Advice {
  if not words.can_begin(typed) {
    return Advice { text: "No word in the list begins with {typed}.", tone: :bad }
  }

  if first_hit(typed, game.storm.balloons) is some(hit) {
    return Advice { text: "{hit} hits a balloon.", tone: :bad }
  }

  if prospects(game, typed) is some(text) { return Advice { text } }
  if rods_of(game).any(rod => rod.lies_ahead_of(typed, game.storm.balloons)) {
    return Advice {
      text: "{typed} leads to a rod, but not for the {game.charge_left()} charge that you have.",
    }
  }

  Advice { text: "No word from {typed} reaches a rod that you need." }
}

fn prospects(game: Game, typed: Str) -> Text? {
  titles = rods_open_to(game, typed).map(rod => rod.tower.title)
  last = try titles.last()
  others = titles[..titles.size - 1].join(", ")
  match titles.size {
    1 => "{typed} can lead to the {last}."
    5 => "{typed} can lead to any of the five rods."
    else => "{typed} can lead to the {others} or {last}."
  }
}
