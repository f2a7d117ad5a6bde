import sim

fn rest_of(text: Str) -> Progress {
  :salvaged(rest) = read_save(text) else panic("the damage should be partial")
  rest
}

const intact_entry = `[1,{"words":["STORM"],"stars":3,"hints":72057594037927935}]`
const intact_attempt = Attempt { words: ["STORM"], stars: 3, hints: 72_057_594_037_927_935 }

const bad_entries: List<Text> = [
  "7",
  "null",
  "[]",
  "[2]",
  "[2,null]",
  `{"2":{}}`,
  `["2",{}]`,
  `[2,{},{}]`,
  `[2,{"stars":4}]`,
  `[2,{"stars":1,"stars":2}]`,
  `[2,{"hints":-1}]`,
  `[2,{"hints":72057594037927937}]`,
  `[2,{"hints":1e999}]`,
  `[2,{"words":"WHEY"}]`,
  `[2,{"words":null}]`,
  `[2,{"wordz":["WHEY"]}]`,
  `[2,{"words":["WHEY"],"moons":1}]`,
  `[0,{}]`,
  `[151,{}]`,
  `[2,{"words":["\ud800",7]}]`,
  `[2,{"words":` + "[".repeat(20_000) + "]".repeat(20_000) + "}]",
]

// The same progress as the game could have saved it, with storms' numbers and listed words.
fn playable(drawn: Progress) -> Progress {
  var saved = Progress { latest: drawn.latest }
  for number, attempt in drawn.attempts {
    listed = attempt.words.map(_ => words.all[Sim.below(words.all.size)])
    saved.attempts[number.floor_mod(storm_count) + 1] = Attempt { ..attempt, words: listed }
  }

  saved
}

test "bad entries, wherever they're put, cost no intact one" (drawn: Progress, places: [u8; 3]) {
  saved = playable(drawn)
  var entries = saved.attempts.map((number, attempt) => json.encode((number, attempt)))
  for place in places {
    entries.insert(Int(place) % (entries.size + 1), bad_entries[Sim.below(bad_entries.size)])
  }

  expect rest_of("\{\"latest\":{saved.latest},\"attempts\":[{entries.join(",")}]}") == saved
}

test "each kind of bad entry is left out" {
  rest = rest_of(
    `{"latest":9,"attempts":[` + bad_entries[each(0..bad_entries.size)] + ",{intact_entry}]}"
  )
  expect rest.latest == 9 and rest.attempts.keys() == [1] and rest.attempt(1) == intact_attempt
}

test "a bad latest storm is the first, and costs no entry" {
  latest = each("0", "151", "2.5", "null", `"2"`, "[2]", "1e999")
  rest = rest_of(`{"latest":` + latest + `,"attempts":[` + intact_entry + "]}")
  expect rest.latest == 1 and rest.attempt(1) == intact_attempt
}

test "what the page saves is intact, and is never guessed at if it's cut short" (drawn: Progress) {
  saved = playable(drawn)
  text = json.encode(saved)
  expect read_save(text) == :intact(saved) and read_intact(text) == saved
  expect read_save(text.first_bytes(Sim.below(text.size))) == :unreadable
}

const full_save = `{"latest":2,"attempts":[[1,{"words":["STOW","STORM"],"stars":3,"hints":0}],`
  + `[2,{"words":["WHEY"],"stars":2,"hints":1}],[150,{"words":[],"stars":0,"hints":7}]]}`

test "any slip of one character is damage, unless the game could have written the result" {
  for at in 0..full_save.size {
    for slip in ["", "z", "V", "L", "0", "1", "9", ",", "]", "}", `"`] {
      for skipped in 0..=1 {
        text = "{full_save[..at]}{slip}{full_save[at + skipped..]}"
        expect (read_save(text) is :intact(_)) == could_be_written(text)
      }
    }
  }
}

fn could_be_written(text: Str) -> Bool {
  saved = json.try_decode<Progress>(text) else return false
  json.encode(saved) == text and saved.attempts.all((number, attempt) => {
    1 <= number <= 150 and attempt.words.all(word => words.all.has(word))
  })
}

test "of two entries for one storm, the first that can be read is kept" {
  rest = rest_of(`{"attempts":[[1,{"stars":4}],` + intact_entry + `,[1,{"stars":1}]]}`)
  expect rest.attempt(1) == intact_attempt
}

test "an unlisted word, or a name outside the entries, costs nothing else" {
  word = each("STOV", "stow", "STO", "")
  entry = intact_entry.replace(`["STORM"]`, json.encode([word, "STORM", word]))
  for text in [`{"attempts":[` + entry + "]}", `{"latezt":9,"attempts":[` + intact_entry + "]}"] {
    expect rest_of(text).latest == 1 and rest_of(text).attempt(1) == intact_attempt
  }
}

expect rest_of(`{"latest":9,"attempts":` + each("7", "null") + "}") == Progress { latest: 9 }
expect read_save(each("", "null", "7", "[{intact_entry}]")) == :unreadable
