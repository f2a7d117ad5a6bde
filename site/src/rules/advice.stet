// What the page says about the letters that have been typed.
import ./balloons { first_hit }
import ./game { Game, Swap }
import ./hint
import ./path { spot_after }
import ./rods { rods_of, rods_open_to }
import ./season { Season, StormNumber }
import ./words

pub type Tone = plain | good | bad
pub data Advice { text: Text, tone: Tone = :plain }

// What the typed letters amount to. They needn't be a whole word to hit a balloon, but they do have
// to begin one.
type Standing = addable | swap(Swap) | already_there | too_costly | blocked(hit: Text) | not_listed

fn standing_of(game: Game, typed: Str) -> Standing {
  if game.swap_for(typed) is some(swap) { return :swap(swap) }
  match game.refusal(typed) {
    none => :addable
    some(:already_there) => :already_there
    some(:too_costly) => :too_costly
    some(:blocked) | some(:not_listed) => match first_hit(typed, game.storm.balloons) {
      some(hit) if words.can_begin(typed) => :blocked(hit)
      else => :not_listed
    }
  }
}

pub fn on_typing(game: Game, typed: Str) -> Advice {
  describe(game, typed, standing_of(game, typed))
}

pub fn on_refused(game: Game, typed: Str) -> Advice {
  standing = standing_of(game, typed)
  if standing is :not_listed {
    return Advice {
      text: "{typed} isn't in the list, whose words have 4 to 6 letters.",
      tone: :bad,
    }
  }

  // A swap that the charge covers is only held back until the player has seen it, so it's an offer.
  told = describe(game, typed, standing)
  if standing is :swap(_) { told } else { Advice { ..told, tone: :bad } }
}

// What to do next, while nothing is typed. Each season's first storm teaches what's new in it.
pub fn between_words(game: Game, number: StormNumber) -> Advice {
  if not hint.can_finish(game) {
    return Advice { text: "Too little charge is left to finish, so remove a word.", tone: :bad }
  }

  teaches_trunks = number == Season.first.first_storm
  teaches_balloons = number == Season.second.first_storm
  text = match game.bolt.words {
    [] if teaches_trunks => "Try typing STORM, and watch each letter bend the bolt."
    ["STORM"] if teaches_trunks => "Now try STORK, which shares its trunk."
    [] if teaches_balloons => "No letter may land on a balloon. Steer around them."
    [] => "Look for a beginning that keeps many rods glowing."
    else => "Fork from the bolt to reach another rod."
  }

  Advice { text }
}

fn describe(game: Game, typed: Str, standing: Standing) -> Advice {
  match standing {
    :addable => on_addable(game, typed)
    :swap(swap) => on_swap(game, typed, swap)
    :already_there => Advice { text: "{typed} is already in the bolt." }
    :too_costly => Advice {
      text: "{typed} needs {game.bolt.cost_of(typed)} charge, and you have {game.charge_left()}.",
      tone: :bad,
    }
    :blocked(hit) => Advice { text: "{hit} hits a balloon.", tone: :bad }
    :not_listed => on_beginning(game, typed)
  }
}

fn on_addable(game: Game, word: Str) -> Advice {
  cost = game.bolt.cost_of(word)
  rod = rods_of(game).first_where(it => it.spot == spot_after(word)) else return Advice {
    text: "{word} ends on no rod. {prospects(game, word) else "It would cost {cost} charge."}",
  }

  Advice {
    text: "{word} reaches the {rod.tower.title} for {cost} charge. Press Enter.",
    tone: :good,
  }
}

fn on_swap(game: Game, word: Str, swap: Swap) -> Advice {
  Swap { replaced, refund, cost } = swap
  if not game.can_afford(swap) {
    available = game.charge_left() + refund
    return Advice {
      text: "{word} needs {cost} charge, and you'd have {available} without {replaced}.",
      tone: :bad,
    }
  }

  rod = rods_of(game).first_where(it => it.word == replaced) else panic("a swap is on a rod")
  Advice {
    text: "{word} replaces {replaced} on the {rod.tower.title}: {refund} back, {cost} to pay. "
      + "Press Enter.",
    tone: :good,
  }
}

fn on_beginning(game: Game, typed: Str) -> Advice {
  if not words.can_begin(typed) {
    return Advice { text: "No word in the list begins with {typed}.", tone: :bad }
  }

  if prospects(game, typed) is some(text) { return Advice { text } }
  if rods_of(game).any(rod => rod.lies_ahead_of(typed, game.storm.balloons)) {
    return Advice {
      text: "{typed} leads to a rod, but not for the {game.charge_left()} charge that you have.",
    }
  }

  Advice { text: "No word from {typed} reaches a rod that you need." }
}

fn prospects(game: Game, typed: Str) -> Text? {
  titles = rods_open_to(game, typed).map(rod => rod.tower.title)
  last = try titles.last()
  others = titles[..titles.size - 1].join(", ")
  match titles.size {
    1 => "{typed} can lead to the {last}."
    5 => "{typed} can lead to any of the five rods."
    else => "{typed} can lead to the {others} or {last}."
  }
}
