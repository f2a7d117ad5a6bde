fn with_first(attempt: Attempt) -> Progress {
  Progress { attempts: Map.of([1], it => (it, attempt)) }
}

const base = with_first(Attempt { words: ["STORM"], hints: 1 })
const ours = with_first(Attempt { words: ["STORM", "STOW"], stars: 3, hints: 2 })

test "a storm that both tabs changed has the saved words, and the higher stars and hints" {
  theirs = with_first(Attempt { words: ["STARE"], stars: 1, hints: 5 })
  expect merged(base, ours, theirs) == with_first(Attempt { words: ["STARE"], stars: 3, hints: 5 })
}

test "another tab's hint is a change to its storm too" {
  theirs = with_first(Attempt { words: ["STORM"], hints: 2 })
  expect merged(base, ours, theirs) == with_first(Attempt { words: ["STORM"], stars: 3, hints: 2 })
}

test "unsaved moves outlast a save that has been cleared, and saved ones don't" {
  expect merged(base, ours, Progress {}) == ours
  expect merged(base, base, Progress {}) == Progress {}
}
