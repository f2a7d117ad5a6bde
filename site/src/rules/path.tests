expect spot_after("") == Spot { column: 0, row: 0 }
expect spot_after("STOR") == Spot { column: -2, row: 4 }
expect spot_after("STORM") == Spot { column: -1, row: 5 }
expect spot_after("STORK") == Spot { column: 2, row: 5 }

test "each hand's keys bend to that hand's side" {
  expect "QWERTASDFGZXCVB".bytes.all(letter => bend(letter) < 0)
  expect "YUIOPHJKLNM".bytes.all(letter => bend(letter) > 0)
}
