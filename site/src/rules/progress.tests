fn play_all(edit progress: Progress, number: StormNumber, words: [Text]) {
  for word in words {
    expect progress.play(Puzzle(number), word, []) is some(:added(_))
  }
}

const cheapest: List<Text> = ["STARE", "STOW", "STORM", "STORK", "STICKY"]

fn stars_for(words: [Text]) -> Int {
  var progress = Progress {}
  play_all(edit progress, 1, words)
  progress.attempt(1).stars
}

// These strays cost 0, 1, 2 and 3.
expect ["STAR", "STORY", "STEM", "STEAM"].map(stray => stars_for([stray] + cheapest))
  == [3, 2, 2, 1]

expect stars_for([]) == 0 and stars_for(cheapest[..4]) == 0

test "a storm keeps its best stars and its hints, whatever is played in it or in another" {
  var progress = Progress {}
  progress.count_hint(1)
  play_all(edit progress, 1, cheapest)
  progress.count_hint(1)
  for word in cheapest { _ = progress.take_back(Puzzle(1), word) }
  play_all(edit progress, 1, ["STEAM"] + cheapest)
  play_all(edit progress, 2, ["WHEY", "WADE"])
  progress.count_hint(3)
  expect progress.attempt(1) == Attempt { words: ["STEAM"] + cheapest, stars: 3, hints: 2 }
  expect progress.attempt(2) == Attempt { words: ["WHEY", "WADE"], stars: 0, hints: 0 }
  expect progress.attempt(3) == Attempt { words: [], stars: 0, hints: 1 }
  expect progress.latest == 2
}

test "hints are counted up to the maximum, and stay there" {
  var progress = Progress {}
  progress.attempts[1] = Attempt { hints: 72_057_594_037_927_935 }
  for _ in 0..2 {
    progress.count_hint(1)
    expect progress.attempt(1).hints == 72_057_594_037_927_936
  }
}

test "either of two trunks earns three stars in storm 101" {
  var progress = Progress {}, spent = 0
  for word in each("STEAD SNAG STEAK SNAKE STICKY", "FORGE FORT FORTH GLORY GLOOMY").words() {
    some(:added(cost)) = progress.play(Puzzle(101), word, []) else panic("it should be added")
    spent += cost
  }

  expect spent == 15 and progress.attempt(101).stars == 3
}
