// The crooked line of each segment. Its ends come from the rules, and its kinks from its letters,
// so a segment looks the same whichever words use it.
import random
import vectors { vec2 }
import ../rules/path { spot_after }
import ./layout { Layout, Point }

pub fn parent_of(segment: Str) -> Str { segment[..segment.size - 1] }

fn seed_of(segment: Str) -> Int {
  var seed = 0
  for letter in segment.bytes { seed = seed *% 131 +% Int(letter) }
  seed
}

pub fn segment_line(layout: Layout, segment: Str) -> List<Point> {
  from = layout.point(spot_after(parent_of(segment)))
  crooked(from, layout.point(spot_after(segment)), seed_of(segment))
}

// The thin offshoots that a segment throws out in the flash.
pub fn twigs(layout: Layout, segment: Str) -> List<List<Point>> {
  var dice = random.new(seed_of(segment))
  var lines: List<List<Point>> = [segment_line(layout, segment)]
  for (parent, length) in [(0, 1.1), (1, 0.5), (0, 0.6)] {
    from = lines[parent][dice.between(3, 12)]
    heading = vec2(2.2 * (dice.float() - 0.5), 0.35 + 0.6 * dice.float())
    lines.push(crooked(from, from + heading * (length * layout.row_height()), dice.below(1000)))
  }

  lines[1..]
}

// Nudges the middle of a line to one side, and then does the same to each half, four times over.
pub fn crooked(from: Point, to: Point, seed: Int) -> List<Point> {
  var dice = random.new(seed)
  var points: List<Point> = [from, to]
  for roughness in [0.24, 0.42, 0.55, 0.55] {
    var finer: List<Point> = [from]
    for i in 1..points.size {
      (start, end) = (points[i - 1], points[i])
      nudge = (end - start).perpendicular() * ((dice.float() - 0.5) * roughness)
      finer.extend([start.mix(end, 0.5) + nudge, end])
    }

    points = finer
  }

  points
}

// The first part of a line, by a share from 0 to 1.
pub fn part_of(line: [Point], share: F64) -> [Point] {
  line[..(share * F64(line.size)).ceil().to_int_clamped(0, line.size)]
}
