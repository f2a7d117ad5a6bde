// The letters that could be typed next, which hang in the sky where they would land.
import vectors { vec2 }
import ../rules/balloons { is_blocked }
import ../rules/bolt { Bolt }
import ../rules/path { Spot, spot_after }
import ../rules/words
import ./layout { Layout, Point }

// These are in radii of a badge: how far below a badge a column of next letters starts, how far
// apart its letters are, and how near to the middle of a badge one may come.
const drop_below_badge = 1.8
const column_spacing = 1.35
const badge_clearance = 1.5

// `letters` has all that's typed, and then the one that's shown at `point`.
pub data NextLetter { letters: Text, point: Point }

// Each lies on a disc of this size, behind every badge.
pub fn disc_radius(layout: Layout) -> F64 { 0.75 * layout.badge_radius() }

pub fn NextLetter.covers(self, layout: Layout, point: Point) -> Bool {
  (@point - point).length() <= disc_radius(layout)
}

// This leaves out those that are blocked or that the bolt has already. Those that land on one spot
// hang in a column, below any badge that's there.
pub fn offered(layout: Layout, bolt: Bolt, balloons: [Spot], typed: Str) -> List<NextLetter> {
  fresh = words.next_steps(typed)
    .filter(step => not bolt.segments.has(step) and not is_blocked(step, balloons))
  var found = List<NextLetter>()
  for spot, steps in fresh.group_by(step => spot_after(step)) {
    is_taken = bolt.segments.any(it => spot_after(it) == spot)
    drop = if is_taken { drop_below_badge } else { 0.0 }
    for i, letters in steps {
      offset = vec2(0.0, drop + column_spacing * F64(i)) * layout.badge_radius()
      found.push(NextLetter { letters, point: layout.point(spot) + offset })
    }
  }

  // Where rows are close, a column can run into a balloon or a badge. The keyboard still has those
  // letters.
  balloon_points = balloons.map(spot => layout.point(spot))
  badge_points = bolt.segments.map(segment => layout.point(spot_after(segment)))
  found.filter(it => {
    it.is_clear_of(balloon_points, layout.balloon_radius() + disc_radius(layout))
      and it.is_clear_of(badge_points, badge_clearance * layout.badge_radius())
  })
}

fn NextLetter.is_clear_of(self, points: [Point], distance: F64) -> Bool {
  points.all(other => (other - @point).length() > distance)
}
