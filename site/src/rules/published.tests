// The storms as players know them. Their saved games and shared links depend on this record.

const record: Str = embed "published_storms.txt"

pub data Published {
  charge: Int,
  least: Int,
  rods: List<Text>,
  words: List<Text>,
  balloons: List<Text>,
}

pub fn storm_count() -> Int { record.lines().size - 1 }

pub fn storm(number: Int) -> Published {
  cells = record.lines()[number].split('|').list().map(cell => "{cell.trim()}")
  Published {
    charge: cells[1].to_int() else panic("a charge is a number"),
    least: cells[2].to_int() else panic("a cost is a number"),
    rods: spots_in(cells[3]),
    words: cells[4].words().list().map(word => "{word}"),
    balloons: cells.get(5).map(cell => spots_in(cell)) else [],
  }
}

fn spots_in(cell: Str) -> List<Text> { cell.split(',').list().map(spot => "{spot.trim()}") }
