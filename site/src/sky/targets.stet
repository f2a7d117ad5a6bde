// The letters in the sky that can be clicked: those on the bolt, and those that could come next.
import ../rules/balloons { leader_of }
import ../rules/bolt { Bolt, beginnings }
import ../rules/path { Spot, spot_after }
import ./badges { badges_of }
import ./layout { Layout, Point }
import ./next_letters

// A click at `point` types `letters`.
data Target { letters: Text, point: Point }

// `grown` has the segments whose badges were last drawn, in the order that they were.
pub fn letters_at(
  layout: Layout,
  bolt: Bolt,
  balloons: [Spot],
  grown: [Text],
  typed: Str,
  click: Point,
) -> Text? {
  segments = grown + bolt.segments.keys() + beginnings(leader_of(typed, balloons))
  offered = next_letters.offered(layout, bolt, balloons, typed)
    .map(it => Target { letters: it.letters, point: it.point })
  targets =
    segments.map(letters => Target { letters, point: layout.point(spot_after(letters)) }) + offered

  // What's on top takes the click. If nothing is under it, a near miss will do.
  top_spot = badges_of(grown).last_where(it => it.covers(layout, balloons, click))?.spot
  top_next =
    offered.last_where(it => (it.point - click).length() <= next_letters.disc_radius(layout))
  point = if top_spot is some(spot) {
    layout.point(spot)
  } else if top_next is some(next) {
    next.point
  } else {
    nearest = try targets.min_by(it => (it.point - click).length().sort_key())
    if (nearest.point - click).length() > 2.0 * layout.badge_radius() { return none }
    nearest.point
  }

  // Where branches share a badge, each click picks the next.
  branches = Set.of(targets.filter(it => it.point == point).map(it => it.letters)).keys()
  current = branches.find(typed) else return branches[0]
  branches[(current + 1) % branches.size]
}
