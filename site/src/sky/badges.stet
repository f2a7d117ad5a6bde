// The shapes of the letters in the sky, so that a click goes by just what's drawn.
import vectors { vec2 }
import ../rules/path { Spot, spot_after }
import ./layout { Layout, Point }

pub const edge_width = 1.3

// Branches may cross at a spot, and then share one badge there.
pub data Badge { spot: Spot, segments: List<Text> }

// They're in order from back to front.
pub fn badges_of(segments: [Text]) -> List<Badge> {
  segments
    .group_by(segment => spot_after(segment))
    .map((spot, group) => Badge { spot, segments: group })
}

pub fn Badge.text(self) -> Text {
  Set.of(@segments.map(segment => "{segment[segment.size - 1..]}")).keys().join("·")
}

pub fn Badge.half_width(self, layout: Layout) -> F64 {
  layout.badge_radius() * (0.65 + 0.35 * F64(@text().char_count()))
}

// Its ends are half circles. On a balloon, it's a mark instead.
pub fn Badge.covers(self, layout: Layout, balloons: [Spot], point: Point) -> Bool {
  offset = point - layout.point(@spot)
  if balloons.has(@spot) { return Mark.on(layout).covers(offset.length()) }
  radius = layout.badge_radius()
  past_straight = max(offset.x.abs() - (@half_width(layout) - radius), 0.0)
  vec2(past_straight, offset.y).length() <= radius + edge_width / 2.0
}

// The disc and the ring that show where the bolt hit a balloon.
pub data Mark { disc_radius: F64, ring_radius: F64, line_width: F64 }

pub fn Mark.on(layout: Layout) -> Mark {
  size = layout.balloon_radius()
  Mark { disc_radius: size * 0.62, ring_radius: size * 1.35, line_width: max(size * 0.15, 1.5) }
}

fn Mark.covers(self, distance: F64) -> Bool {
  distance <= @disc_radius or (distance - @ring_radius).abs() <= @line_width / 2.0
}
