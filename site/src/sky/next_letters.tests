const laptop = Layout { width: 880.0, height: 800.0 }

test "each unpaid next letter is offered where it would land" {
  expect offered(laptop, Bolt.of(["STORM"]), [], "STOR") == [
    NextLetter { letters: "STORE", point: vec2(320.0, 536.0) },
    NextLetter { letters: "STORK", point: vec2(520.0, 536.0) },
    NextLetter { letters: "STORY", point: vec2(480.0, 536.0) },
  ]
}

test "on a phone, no letter is left under a badge of the row below" {
  phone = Layout { width: 390.0, height: 370.0 }
  letters = offered(phone, Bolt.of(["SURFER", "SALT"]), [], "SU").map(it => it.letters)
  expect letters.has("SUA") and not letters.has("SUD")
}

test "no letter is offered on a balloon, beyond one or in front of one" {
  balloons = [Spot { column: 0, row: 3 }, Spot { column: 2, row: 2 }]
  expect offered(laptop, Bolt(), balloons, "ST").map(it => it.letters).sorted()
    == ["STA", "STE", "STI", "STR", "STU", "STY"]
  expect offered(laptop, Bolt(), balloons, "STO").is_empty()

  // L, N, O and P hang in a column, which reaches the next row on a phone.
  phone = Layout { width: 390.0, height: 370.0 }
  letters = offered(phone, Bolt(), balloons, "").map(it => it.letters)
  expect letters.has("L") and not letters.has("P")
}
