// The letters in the sky that can be clicked: those on the bolt, and the next letters.
import ../rules/bolt { Bolt, beginnings }
import ../rules/path { Spot, spot_after }
import ./badges { badges_of }
import ./layout { Layout, Point }
import ./next_letters { NextLetter }

// How far a click may be from the middle of a letter, in radii of a badge.
const widest_miss = 2.0

// What was last drawn. `grown` has the segments that had badges, in the order that they were drawn.
pub data Frame { layout: Layout, grown: List<Text> }

// The player aims at the frame, which can be a moment behind the game and the typing.
pub data Targets { frame: read Frame, bolt: read Bolt, balloons: [Spot], typed: Str, leader: Str }

type Target = on_bolt(Spot) | next(NextLetter)

// What a click types, if it's on a letter or near one.
pub fn Targets.letters_at(self, click: Point) -> Text? {
  offered = next_letters.offered(@frame.layout, @bolt, @balloons, @typed)
  target = @topmost_at(click, offered) else try @nearest_to(click, offered)
  match target {
    :on_bolt(spot) => @next_branch_at(spot)
    :next(letter) => letter.letters
  }
}

// Badges are drawn over next letters, and a later one of either kind over an earlier.
fn Targets.topmost_at(self, click: Point, offered: [NextLetter]) -> Target? {
  badges = badges_of(@frame.grown)
  if badges.last_where(it => it.covers(@frame.layout, @balloons, click)) is some(badge) {
    return :on_bolt(badge.spot)
  }

  :next(try offered.last_where(it => it.covers(@frame.layout, click)))
}

fn Targets.nearest_to(self, click: Point, offered: [NextLetter]) -> Target? {
  all = @segments().map(it => Target.on_bolt(spot_after(it))) + offered.map(it => Target.next(it))
  nearest = try all.min_by(it => it.distance_to(@frame.layout, click).sort_key())
  if nearest.distance_to(@frame.layout, click) > widest_miss * @frame.layout.badge_radius() {
    return none
  }

  nearest
}

fn Target.distance_to(self, layout: Layout, click: Point) -> F64 {
  middle = match self {
    :on_bolt(spot) => layout.point(spot)
    :next(letter) => letter.point
  }

  (middle - click).length()
}

// Where branches share a badge, each click picks the one after that which is typed.
fn Targets.next_branch_at(self, spot: Spot) -> Text {
  branches = Set.of(@segments().filter(it => spot_after(it) == spot)).keys()
  current = branches.find(@typed) else return branches[0]
  branches[(current + 1) % branches.size]
}

// Those that show come first, in the order of a shared badge's letters. Those that are played or
// typed can be clicked too, even if they're still growing.
fn Targets.segments(self) -> List<Text> {
  @frame.grown + @bolt.segments.keys() + beginnings(@leader)
}
