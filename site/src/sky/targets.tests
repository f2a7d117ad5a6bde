import vectors { vec2 }
import ../rules/balloons { leader_of }
import ../rules/words

const laptop = Layout { width: 880.0, height: 800.0 }

// The bolt has grown in full, and there are no balloons.
fn click_on(layout: Layout, bolt: Bolt, typed: Str, click: Point) -> Text? {
  frame = Frame { layout, grown: bolt.segments.keys() }
  Targets { frame, bolt, balloons: [], typed, leader: leader_of(typed, []) }.letters_at(click)
}

test "clicks on a shared badge take turns between its branches" {
  bolt = Bolt.of(["STAR", "STRAW"])
  expect click_on(laptop, bolt, "", vec2(283.0, 373.0)) == "STA"
  expect click_on(laptop, bolt, "STA", vec2(283.0, 373.0)) == "STR"
  expect click_on(laptop, bolt, "", vec2(700.0, 373.0)) is none
}

test "the third branch of a badge gets its turn" {
  bolt = Bolt.of(["STOW", "BEST", "TREE"])
  expect click_on(laptop, bolt, "B", vec2(400.0, 216.0)) == "T"
}

test "clicks on any badge go through all of its branches, once each" (picks: [u16; 8]) {
  bolt = Bolt.of(picks.map(pick => words.all[Int(pick) % words.all.size]))
  for spot, branches in bolt.segments.keys().group_by(segment => spot_after(segment)) {
    var typed = "", picked = List<Text>()
    for _ in branches {
      typed = click_on(laptop, bolt, typed, laptop.point(spot)) else ""
      picked.push(typed)
    }

    expect picked.sorted() == branches.sorted()
  }
}

// In its first row, S·B·E reaches from x = 158 to 197, and the next column to the left is at 160.
const tall_phone = Layout { width: 390.0, height: 392.0 }

test "of two badges that overlap, the one that was drawn later takes the click" {
  bolt = Bolt.of(["STORM", "BANG", "EIGHT", "DRESS"])
  (order, pick) = each(("SBED", "D"), ("DSBE", "S"))
  frame = Frame { layout: tall_phone, grown: order.bytes.map(letter => "{Char(letter)}") }
  targets = Targets { frame, bolt, balloons: [], typed: "", leader: "" }
  expect targets.letters_at(vec2(165.0, 106.0)) == pick
}

test "a next letter that's partly behind a badge takes a click on the part that shows" {
  bolt = Bolt.of(["STORM", "BANG", "EIGHT"])
  expect click_on(tall_phone, bolt, "", vec2(155.0, 106.0)) == "A"
  expect click_on(tall_phone, bolt, "", vec2(160.0, 106.0)) == "S"
}

test "of two next letters that overlap, the lower is on top" {
  // A is at y = 216 and C at 233, and each has a radius of 9.5.
  expect click_on(laptop, Bolt(), "", vec2(360.0, 223.0)) == "A"
  expect click_on(laptop, Bolt(), "", vec2(360.0, 224.0)) == "C"
}

test "the mark on a balloon takes a click, but not one on a badge that shows through its ring" {
  (bolt, balloons) = (Bolt.of(["STORM", "BANG", "EIGHT"]), [Spot { column: -2, row: 1 }])
  frame = Frame { layout: tall_phone, grown: ["S", "B", "E", "C"] }
  targets = Targets { frame, bolt, balloons, typed: "CHEAP", leader: "C" }
  picks = [163.0, 167.0, 172.0, 175.0].map(x => targets.letters_at(vec2(x, 106.0)) else "")
  expect picks == ["C", "S", "C", "S"]
}
