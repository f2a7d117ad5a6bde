// How good a winning bolt is.

pub table Rating | stars: Int | title: Str {
  struck         | 1          | "Every rod struck"
  lean           | 2          | "A lean bolt"
  perfect        | 3          | "A perfect bolt"
}

// `excess` is how much more was spent than the storm's cheapest bolt needs.
pub fn rate(excess: Int) -> Rating {
  if excess <= 0 { :perfect } else if excess <= 2 { :lean } else { :struck }
}

expect [0, 1, 2, 3].map(excess => rate(excess).stars) == [3, 2, 2, 1]
