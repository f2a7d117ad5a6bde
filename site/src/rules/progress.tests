import ./bolt { plain_count }
import ./path { spot_after }
import ./rods { rods_of, stray_words }
import ./solver

fn play_all(edit progress: Progress, number: StormNumber, words: [Text]) {
  for word in words {
    expect progress.add_or_swap(Puzzle(number), word, []) is some(:added(_))
  }
}

const cheapest: List<Text> = ["STARE", "STOW", "STORM", "STORK", "STICKY"]

fn stars_for(words: [Text]) -> Int {
  var progress = Progress {}
  play_all(edit progress, 1, words)
  progress.attempt(1).stars
}

// These strays cost 0, 1, 2 and 3.
expect ["STAR", "STORY", "STEM", "STEAM"].map(stray => stars_for([stray] + cheapest))
  == [3, 2, 2, 1]

expect stars_for([]) == 0 and stars_for(cheapest[..4]) == 0

test "a storm keeps its best stars and its hints, whatever is played in it or in another" {
  var progress = Progress {}
  progress.count_hint(1)
  play_all(edit progress, 1, cheapest)
  progress.count_hint(1)
  for word in cheapest { _ = progress.take_back(Puzzle(1), word) }
  play_all(edit progress, 1, ["STEAM"] + cheapest)
  play_all(edit progress, 2, ["WHEY", "WADE"])
  progress.count_hint(3)
  expect progress.attempt(1) == Attempt { words: ["STEAM"] + cheapest, stars: 3, hints: 2 }
  expect progress.attempt(2) == Attempt { words: ["WHEY", "WADE"], stars: 0, hints: 0 }
  expect progress.attempt(3) == Attempt { words: [], stars: 0, hints: 1 }
  expect progress.latest == 2
}

test "hints are counted up to the maximum, and stay there" {
  var progress = Progress {}
  progress.attempts[1] = Attempt { hints: 72_057_594_037_927_935 }
  for _ in 0..2 {
    progress.count_hint(1)
    expect progress.attempt(1).hints == 72_057_594_037_927_936
  }
}

test "either of two trunks earns three stars in storm 101" {
  var progress = Progress {}, spent = 0
  for word in each("STEAD SNAG STEAK SNAKE STICKY", "FORGE FORT FORTH GLORY GLOOMY").words() {
    some(:added(cost)) =
      progress.add_or_swap(Puzzle(101), word, []) else panic("it should be added")
    spent += cost
  }

  expect spent == 15 and progress.attempt(101).stars == 3
}

// A bolt as the player sees it, with a place for each rod's word.
data PlainBolt { on_rods: List<Text?>, strays: List<Text> = [] }

fn PlainBolt.words(self) -> List<Text> { @on_rods.filter_map(word => word) + @strays }

fn PlainBolt.spent(self) -> Int { plain_count(@words()) }

// Removes the rod's word by hand and then adds the new one, and undoes both if that's too costly.
fn PlainBolt.enter(edit self, puzzle: Puzzle, word: Text) -> Receipt? {
  if @words().has(word) or solver.touches(word, puzzle.storm.balloons) { return none }
  var next = copy self
  receipt: Receipt = if puzzle.storm.rods.find(spot_after(word)) is some(rod) {
    previous = next.on_rods[rod].take()
    between = next.spent()
    next.on_rods[rod] = word
    cost = next.spent() - between
    match previous {
      some(replaced) => :swapped(Swap { replaced, refund: @spent() - between, cost })
      none => :added(cost)
    }
  } else {
    next.strays.push(word)
    :added(next.spent() - @spent())
  }

  if next.spent() > puzzle.storm.charge { return none }
  self = next
  receipt
}

// Storms 1 and 101 have the same rods. These are three words for each, and then three strays.
const samples = "STARE START DRESS STOW FORT SNAG STORM FORTH STEAK STORK EIGHT SNAKE "
  + "STICKY SHRIEK SHRIMP STAR STORMY FORK"

test "adding and swapping agree with a plain bolt, as each save is replayed" (picks: [u8; 30]) {
  set_time_limit(120s)
  (puzzle, choices) = (Puzzle(each(1, 101)), samples.words().list())
  var progress = Progress {}, model = PlainBolt { on_rods: [none, none, none, none, none] }
  for step, pick in picks {
    // The step is added so that a run of small picks still tries every word.
    word = choices[(Int(pick) + 7 * step) % choices.size]
    before = copy progress
    receipt = progress.add_or_swap(puzzle, word, model.words())
    expect receipt == model.enter(puzzle, word)
    expect receipt is not none or progress == before
    game = Game.after(puzzle.storm, progress.attempt(puzzle.number).words)
    expect rods_of(game).map(rod => rod.word) == model.on_rods
    expect stray_words(game) == model.strays and game.bolt.spent() == model.spent()
  }
}
