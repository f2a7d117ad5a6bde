// The letters in the sky that can be clicked: those on the bolt, and those that could come next.
import vectors { vec2 }
import ../rules/balloons { is_blocked, leader_of }
import ../rules/bolt { Bolt, beginnings }
import ../rules/path { Spot, spot_after }
import ../rules/words
import ./badges { badges_of, feeler_radius }
import ./layout { Layout, Point }

// A click at `point` types `letters`.
pub data Target { letters: Text, point: Point }

// The letters that could be typed next, apart from those that are blocked or that the bolt has
// already. Those that land on one spot hang in a column, below any badge that's there.
pub fn feelers(layout: Layout, bolt: Bolt, balloons: [Spot], typed: Str) -> List<Target> {
  fresh = words.next_steps(typed)
    .filter(step => not bolt.segments.has(step) and not is_blocked(step, balloons))
  var found = List<Target>()
  for spot, steps in fresh.group_by(step => spot_after(step)) {
    is_taken = bolt.segments.any(it => spot_after(it) == spot)
    gap = if is_taken { 1.8 } else { 0.0 }
    for i, letters in steps {
      offset = vec2(0.0, gap + 1.35 * F64(i)) * layout.badge_radius()
      found.push(Target { letters, point: layout.point(spot) + offset })
    }
  }

  // Where rows are close, a column can run into a balloon or a badge. The keyboard still has those
  // letters.
  clearance = layout.balloon_radius() + feeler_radius(layout)
  found.retain(it => balloons.all(spot => (layout.point(spot) - it.point).length() > clearance))
  badges = bolt.segments.map(segment => layout.point(spot_after(segment)))
  found.filter(it => badges.all(badge => (badge - it.point).length() > 1.5 * layout.badge_radius()))
}

// `grown` has the segments whose badges were last drawn, in the order that they were.
pub fn letters_at(
  layout: Layout,
  bolt: Bolt,
  balloons: [Spot],
  grown: [Text],
  typed: Str,
  click: Point,
) -> Text? {
  segments = grown + bolt.segments.keys() + beginnings(leader_of(typed, balloons))
  offered = feelers(layout, bolt, balloons, typed)
  targets =
    segments.map(letters => Target { letters, point: layout.point(spot_after(letters)) }) + offered

  // What's on top takes the click. If nothing is under it, a near miss will do.
  top_spot = badges_of(grown).last_where(it => it.covers(layout, balloons, click))?.spot
  top_feeler = offered.last_where(it => (it.point - click).length() <= feeler_radius(layout))
  point = if top_spot is some(spot) {
    layout.point(spot)
  } else if top_feeler is some(feeler) {
    feeler.point
  } else {
    nearest = try targets.min_by(it => (it.point - click).length().sort_key())
    if (nearest.point - click).length() > 2.0 * layout.badge_radius() { return none }
    nearest.point
  }

  // Where branches share a badge, each click picks the next.
  branches = Set.of(targets.filter(it => it.point == point).map(it => it.letters)).keys()
  current = branches.find(typed) else return branches[0]
  branches[(current + 1) % branches.size]
}
