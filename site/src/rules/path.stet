// Where letters take the bolt. Each one drops it by a row, and bends it by some columns.

// The bolt leaves the cloud at column 0 of row 0. Columns to the left are negative.
pub data Spot { column: Int, row: Int }

// The left hand's keys bend left, and the right hand's bend right. The amounts were chosen so that
// the listed words fall evenly on both sides, and so that no two vowels bend alike.
pub table bend(letter: u8) -> Int {
  'W' or 'X' or 'Z'        => -4
  'F' or 'G' or 'Q' or 'V' => -3
  'A' or 'C' or 'D' or 'R' => -2
  'B' or 'E' or 'S' or 'T' => -1
  'M' or 'U'               => 1
  'L' or 'N' or 'O' or 'P' => 2
  'H' or 'Y'               => 3
  'I' or 'J' or 'K'        => 4
  else                     => 0
}

// Where the bolt is after these letters. Nothing else comes into it, so words that begin alike
// share their path.
pub fn spot_after(letters: Str) -> Spot {
  Spot { column: letters.bytes.sum(letter => bend(letter)), row: letters.size }
}

// A number of columns as the page writes it, such as "←3" or "2→".
pub fn with_arrow(columns: Int) -> Text {
  if columns < 0 { "←{-columns}" } else if columns > 0 { "{columns}→" } else { "↓" }
}

// A letter moves the bolt by the amount on its key, whatever came before it.
pub proof fn a_letter_moves_by_its_bend(before: Str, after: Str, letter: u8) {
  require after.bytes == before.bytes + [letter]

  claim spot_after(after).column == spot_after(before).column + bend(letter)
  claim spot_after(after).row == spot_after(before).row + 1
}
