const laptop = Layout { width: 880.0, height: 800.0 }

test "a feeler is offered where each unpaid next letter would land" {
  expect feelers(laptop, Bolt.of(["STORM"]), [], "STOR") == [
    Target { letters: "STORE", point: vec2(320.0, 536.0) },
    Target { letters: "STORK", point: vec2(520.0, 536.0) },
    Target { letters: "STORY", point: vec2(480.0, 536.0) },
  ]
}

test "clicks on a shared badge take turns between its branches" {
  bolt = Bolt.of(["STAR", "STRAW"])
  expect letters_at(laptop, bolt, [], "", vec2(283.0, 373.0)) == "STA"
  expect letters_at(laptop, bolt, [], "STA", vec2(283.0, 373.0)) == "STR"
  expect letters_at(laptop, bolt, [], "", vec2(700.0, 373.0)) is none
}

test "the third branch of a badge gets its turn" {
  bolt = Bolt.of(["STOW", "BEST", "TREE"])
  expect letters_at(laptop, bolt, [], "B", vec2(400.0, 216.0)) == "T"
}

test "clicks on any badge go through all of its branches, once each" (picks: [u16; 8]) {
  bolt = Bolt.of(picks.map(pick => words.all[Int(pick) % words.all.size]))
  for spot, branches in bolt.segments.keys().group_by(segment => spot_after(segment)) {
    var typed = "", picked = List<Text>()
    for _ in branches {
      typed = letters_at(laptop, bolt, [], typed, laptop.point(spot)) else ""
      picked.push(typed)
    }

    expect picked.sorted() == branches.sorted()
  }
}

test "on a phone, no letter is left under a badge of the row below" {
  phone = Layout { width: 390.0, height: 370.0 }
  offered = feelers(phone, Bolt.of(["SURFER", "SALT"]), [], "SU").map(it => it.letters)
  expect offered.has("SUA") and not offered.has("SUD")
}

test "no letter is offered on a balloon, beyond one or in front of one" {
  balloons = [Spot { column: 0, row: 3 }, Spot { column: 2, row: 2 }]
  expect feelers(laptop, Bolt(), balloons, "ST").map(it => it.letters).sorted()
    == ["STA", "STE", "STI", "STR", "STU", "STY"]
  expect feelers(laptop, Bolt(), balloons, "STO").is_empty()

  // L, N, O and P hang in a column, which reaches the next row on a phone.
  phone = Layout { width: 390.0, height: 370.0 }
  offered = feelers(phone, Bolt(), balloons, "").map(it => it.letters)
  expect offered.has("L") and not offered.has("P")
}
