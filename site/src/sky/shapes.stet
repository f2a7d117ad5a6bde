// The crooked line of each segment. Its ends come from the rules, and its kinks from its letters,
// so a segment looks the same whichever words use it.
import random
import ../rules/path { spot_after }
import ./layout { Layout, Point }

pub fn parent_of(segment: Str) -> Str { segment[..segment.size - 1] }

fn seed_of(segment: Str) -> Int {
  var seed = 0
  for letter in segment.bytes { seed = seed *% 131 +% Int(letter) }
  seed
}

pub fn segment_line(layout: Layout, segment: Str) -> List<Point> {
  from = layout.point(spot_after(parent_of(segment)))
  crooked(from, layout.point(spot_after(segment)), seed_of(segment))
}

// Nudges the middle of a line to one side, and then does the same to each half, four times over.
pub fn crooked(from: Point, to: Point, seed: Int) -> List<Point> {
  var dice = random.new(seed)
  var points: List<Point> = [from, to]
  for roughness in [0.24, 0.42, 0.55, 0.55] {
    var finer: List<Point> = [from]
    for i in 1..points.size {
      (start, end) = (points[i - 1], points[i])
      nudge = (end - start).perpendicular() * ((dice.float() - 0.5) * roughness)
      finer.extend([start.mix(end, 0.5) + nudge, end])
    }

    points = finer
  }

  points
}

// The first part of a line, by a share from 0 to 1.
pub fn part_of(line: [Point], share: F64) -> [Point] {
  line[..(share * F64(line.size)).ceil().to_int_clamped(0, line.size)]
}
