import test_tabs { BrowserTab, css, wait }
import ../player { click_sky, open_game, play_words, press_keys, words_played }

with test_tabs

// The canvas is 880 by 800 here. This doesn't ask Layout, so that a slip in that would show.
fn pixel_at(column: Int, row: Int) -> (F64, F64) { (F64(440 + 40 * column), F64(136 + 80 * row)) }

// Which badge is drawn at a spot, going by its color just above the letter.
fn badge_at(tab: BrowserTab, column: Int, row: Int) -> Text {
  (x, y) = pixel_at(column, row)
  badge_under(tab, x, y - 9.0)
}

fn badge_under(tab: BrowserTab, x: F64, y: F64) -> Text {
  color = tab.color_at(css("canvas"), x, y)
  match (color.r, color.g, color.b) {
    (0x21, 0x1c, 0x58) => "paid"
    (0x2a, 0x21, 0x40) => "typed"
    (0xff, 0xd3, 0x7a) => "on a rod"
    else => "none"
  }
}

// Whether a white-hot line crosses an upright one.
fn bolt_crosses(tab: BrowserTab, x: F64, top: Int, bottom: Int) -> Bool {
  for y in top..bottom {
    if tab.color_at(css("canvas"), x, F64(y)).g > 240 { return true }
  }

  false
}

test "the page paints a night sky" {
  set_time_limit(120s)
  tab = open_game()
  wait(1s)
  sky = tab.color_at(css("canvas"), 60.0, 400.0)
  expect sky.a == 255 and sky.r < sky.b < 120
}

test "a tower stands under each rod" {
  set_time_limit(120s)
  tab = open_game()
  wait(1s)

  // The lighthouse's rod is at (160, 536), and its gallery is 50 pixels lower.
  expect tab.color_at(css("canvas"), 160.0, 588.0).b < 30
  expect tab.color_at(css("canvas"), 120.0, 588.0).b > 60
}

test "the bolt is drawn where its letters bend it, and keeps its trunk when a word goes" {
  set_time_limit(120s)
  tab = open_game()
  play_words(tab, "storm stork")
  press_keys(tab, "sta")
  wait(2s)
  expect [badge_at(tab, -1, 1), badge_at(tab, -2, 2), badge_at(tab, -4, 3)].all(it => it == "typed")
  expect badge_at(tab, 0, 3) == "paid" and badge_at(tab, -2, 4) == "paid"
  expect badge_at(tab, -1, 5) == "on a rod" and badge_at(tab, 2, 5) == "on a rod"
  expect bolt_crosses(tab, 460.0, 470, 535)

  tab.click("Remove STORK")
  tab.type("Your word", "")
  wait(1s)
  expect badge_at(tab, 2, 5) == "none" and not bolt_crosses(tab, 460.0, 470, 535)
  expect badge_at(tab, -4, 3) == "none"
  expect badge_at(tab, -2, 4) == "paid" and bolt_crosses(tab, 400.0, 310, 365)
}

// Whether there's a glow round each of the first storm's rods.
fn glows(tab: BrowserTab) -> List<Bool> {
  tips = [(160.0, 536.0), (280.0, 456.0), (400.0, 536.0), (520.0, 536.0), (720.0, 616.0)]
  tips.map(((x, y)) => tab.color_at(css("canvas"), x - 11.0, y).r > 80)
}

test "only the rods that the typed letters can reach are glowing" {
  set_time_limit(120s)
  tab = open_game()
  press_keys(tab, "sto")
  wait(1s)
  expect glows(tab) == [false, true, true, true, false]
}

test "a rod stops glowing when its words cost too much" {
  set_time_limit(120s)
  tab = open_game()
  play_words(tab, "stare stow storm breeze")
  press_keys(tab, "sh")
  wait(1s)
  expect glows(tab)[3..] == [true, false]
  play_words(tab, "stork")
  wait(1s)
  expect not glows(tab)[4]
  tab.click("Remove BREEZE")
  wait(1s)
  expect glows(tab)[4]
}

test "a word can be forked from the bolt by clicking letters in the sky" {
  set_time_limit(120s)
  tab = open_game()
  play_words(tab, "storm")
  wait(1s)
  for (x, y, letters) in [(360.0, 456.0, "STOR"), (800.0, 300.0, "STOR"), (480.0, 536.0, "STORY")] {
    click_sky(tab, x, y)
    expect tab.value("Your word") == letters
  }
}

fn is_hand_at(tab: BrowserTab, x: F64, y: F64) -> Bool {
  tab.point_at(css("canvas"), x, y)
  tab.count(css(".sky.pointing")) == 1
}

test "the pointer is a hand over a letter until the storm is won, and then a click types nothing" {
  set_time_limit(120s)
  tab = open_game()
  play_words(tab, "storm")
  wait(1s)
  expect is_hand_at(tab, 440.0, 376.0)
  expect not is_hand_at(tab, 800.0, 300.0)
  play_words(tab, "stare stow stork sticky")
  wait(1s)
  expect not is_hand_at(tab, 440.0, 376.0)
  click_sky(tab, 440.0, 376.0)
  tab.click("Remove STICKY")
  expect tab.value("Your word") == ""
}

test "clicks on the first letter of a wide badge pick its branches in turn" {
  set_time_limit(120s)
  (width, words, x, y, picks) = each(
    (390, "storm bang eight", 167.0, 106.0, "SBES"),
    (1280, "storm bang eight trap", 376.0, 216.0, "SBETS"),
  )

  tab = open_game()
  tab.resize(width, 800)
  play_words(tab, words)
  for letter in picks.chars {
    wait(1s)
    click_sky(tab, x, y)
    expect tab.value("Your word") == "{letter}"
  }
}

// This goes only by the canvas's colors, so it knows nothing of how wide a badge is, or which is on
// top. On a phone, the first row is at y = 106, and its columns are 18 pixels apart.
test "a click on any part of a badge that shows picks that badge, however they overlap" {
  set_time_limit(240s)
  words = each("storm bang eight dress", "dress storm bang eight", "dare stay cart rain")
  tab = open_game()
  tab.resize(390, 800)
  play_words(tab, words)
  wait(2s)
  points = List
    .filled_by(40, i => (F64(139 + 3 * i / 2), F64(101 + 5 * (i % 2))))
    .filter(((x, y)) => badge_under(tab, x, y) == "paid")
  expect points.size >= 8
  for (x, y) in points {
    click_sky(tab, x, y)
    wait(250ms)
    expect words_played(tab).any(word => word[..1] == tab.value("Your word"))
    expect badge_under(tab, x, y) == "typed"
  }
}

test "a tower lights up once its rod is reached" {
  set_time_limit(120s)
  tab = open_game()
  play_words(tab, "storm")
  wait(2s)

  // These are the steeple's clock and one of the castle's windows.
  expect tab.color_at(css("canvas"), 400.0, 618.0).r > 240
  expect tab.color_at(css("canvas"), 527.0, 618.0).r < 60
}

// How much light there is along a line across the segment from ST to STO.
fn trunk_light(tab: BrowserTab) -> Int {
  wait(2s)
  List.filled_by(40, i => tab.color_at(css("canvas"), 400.0, F64(325 + i)).b).sum()
}

test "a segment brightens when it's paid for, and again when it's shared" {
  set_time_limit(120s)
  tab = open_game()
  press_keys(tab, "storm")
  typed = trunk_light(tab)
  tab.press("enter")
  paid = trunk_light(tab)
  play_words(tab, "stork")
  expect typed + 100 < paid and paid + 100 < trunk_light(tab)
}

// Whether a balloon's white dot is on this spot, with its red envelope above.
fn has_balloon(tab: BrowserTab, column: Int, row: Int) -> Bool {
  (x, y) = pixel_at(column, row)
  envelope = tab.color_at(css("canvas"), x, y - 12.0)
  tab.color_at(css("canvas"), x, y).g == 255 and envelope.r > envelope.g + 80
}

test "each balloon hangs on its own spot, and a screen reader is told where" {
  set_time_limit(120s)
  tab = open_game("/?storm=101")
  wait(1s)
  expect has_balloon(tab, -2, 1) and has_balloon(tab, 0, 3) and not has_balloon(tab, 2, 1)
  expect tab.name_of(css("canvas"))
    .ends_with("rods. Balloons hang at 2 left in row 1, and at the middle in row 3.")
  tab.visit("/?storm=102")
  expect tab.name_of(css("canvas")).ends_with("at 2 left in row 2, and at 1 right in row 3.")
  tab.visit("/?storm=1")
  wait(1s)
  expect not has_balloon(tab, 0, 3)
  expect tab.name_of(css("canvas")) == "A storm, whose bolt reaches 0 of five rods"
}

// Whether there's a white ring round this spot, on both sides.
fn is_ringed(tab: BrowserTab, column: Int, row: Int) -> Bool {
  (x, y) = pixel_at(column, row)
  [-29.0, 28.0].all(side => tab.color_at(css("canvas"), x + side, y).g > 240)
}

test "the bolt stops at the first balloon, which is marked until its letter is erased" {
  set_time_limit(120s)
  tab = open_game("/?storm=101")
  tab.type("Your word", "storm")
  wait(2s)
  expect badge_at(tab, -2, 2) == "typed" and is_ringed(tab, 0, 3) and not is_ringed(tab, -2, 1)
  expect badge_at(tab, -2, 4) == "none" and not bolt_crosses(tab, 400.0, 395, 440)
  expect not glows(tab).has(true)
  click_sky(tab, 360.0, 456.0)
  expect tab.value("Your word") == "storm"

  // CHEAP would land on both.
  tab.type("Your word", "cheap")
  wait(2s)
  expect is_ringed(tab, -2, 1) and not is_ringed(tab, 0, 3) and badge_at(tab, 1, 2) == "none"
  tab.type("Your word", "st")
  wait(1s)
  expect not is_ringed(tab, -2, 1) and glows(tab) == [true, false, true, true, true]
}

test "the flash lights the balloons" {
  set_time_limit(120s)
  tab = open_game("/?storm=101")
  play_words(tab, "stead snag steak snake sticky")
  wait(1500ms)
  lit = tab.color_at(css("canvas"), 440.0, 364.0).g
  wait(5s)
  expect lit > tab.color_at(css("canvas"), 440.0, 364.0).g + 60 and has_balloon(tab, 0, 3)
}

test "a balloon sways, unless less motion is asked for" {
  set_time_limit(120s)
  is_calm = each(false, true)
  tab = open_game("/?storm=101")
  tab.set_reduced_motion(is_calm)

  // Which pixels of a line are the lower balloon's basket.
  var outlines = Set<List<Bool>>()
  for _ in 0..3 {
    wait(1s)
    outlines.add(
      List.filled_by(10, i => tab.color_at(css("canvas"), F64(430 + 2 * i), 414.0).r > 140)
    )
  }

  expect outlines.all(it => it.has(true)) and (outlines.size == 1) == is_calm
}
