import test_tabs { BoundingBox, BrowserTab, css, wait }
import ./player { charge, open_game, open_phone, play_words, words_played }
import ./rules/path { Spot }
import ./sky/layout { Layout }

with test_tabs

test "on a phone, the sky and the keys show together, and a word can be tapped in" {
  set_time_limit(120s)
  tab = open_phone(360, 660)
  for key in ["S, 1 left", "T, 1 left", "O, 2 right", "W, 4 left", "Enter"] {
    tab.tap(key)
    expect not tab.overflows_horizontally(css("html"))
  }

  enter = tab.bounding_box("Enter")
  expect tab.bounding_box(css("canvas")).y == 0.0 and enter.y + enter.height <= 660.0
  expect words_played(tab) == ["STOW"]
}

// Checks that a balloon is drawn on the spot, and returns the room that it takes with its basket.
fn balloon_box(tab: BrowserTab, spot: Spot) -> BoundingBox {
  sky = tab.bounding_box(css("canvas"))
  layout = Layout { width: sky.width, height: sky.height }
  (center, radius) = (layout.point(spot), layout.balloon_radius())
  envelope = tab.color_at(css("canvas"), center.x, center.y + 0.6 * radius)
  expect envelope.r > 200 and envelope.r > envelope.b + 50
  BoundingBox {
    x: sky.x + center.x - radius,
    y: sky.y + center.y - radius,
    width: 2.0 * radius,
    height: 3.1 * radius,
  }
}

test "on a phone, the balloons, keys, aims and Remove buttons all show, and none covers another" {
  set_time_limit(120s)
  (width, height) = each((390, 800), (800, 390))
  tab = open_phone(width, height, "/?storm=101")
  keys = tab.bounding_boxes(css(".key"))

  // The later words are strays, which move no key.
  for (words, strays) in [("stead snag", 0), ("star snap", 2)] {
    play_words(tab, words)
    wait(2s)
    balloons = [Spot { column: -2, row: 1 }, Spot { column: 0, row: 3 }]
    boxes = tab.bounding_boxes(
      css(".key, .aim, .remove, .meter, .message, .entry, .stage > header")
    ) + balloons.map(spot => balloon_box(tab, spot))
    expect tab.count(css(".remove")) == 2 + strays and tab.bounding_boxes(css(".key")) == keys
    expect tab.texts(css(".aim")) == ["←1 in 5", "2→ in 5", "7→ in 6"]
    for i, box in boxes {
      expect 0.0 <= box.x < box.x + box.width <= F64(width)
      expect 0.0 <= box.y < box.y + box.height <= F64(height)
      expect boxes[..i].filter(other => other.overlaps(box)) == []
    }
  }
}

test "on a phone, many strays scroll in their own row, and any can be removed" {
  set_time_limit(120s)
  tab = open_phone(390, 800, "/?storm=101")
  enter = tab.bounding_box("Enter")
  play_words(tab, "star stab stay stem step stew")
  expect tab.bounding_box("Enter") == enter and not tab.overflows_horizontally(css("html"))
  tab.tap("Remove STEW")
  expect words_played(tab) == ["STAR", "STAB", "STAY", "STEM", "STEP"]
}

test "on a phone, a double click on the last stray spares the word that takes its place" {
  set_time_limit(120s)
  tab = open_phone(390, 800, "/?storm=101")
  play_words(tab, "stead snag star")
  tab.double_click("Remove STAR")
  expect words_played(tab) == ["STEAD", "SNAG"]
}

// One notch of a plain wheel, in pixels.
const notch = 120.0

// Whether its middle is inside the box that scrolls it.
fn is_in_sight(item: BoundingBox, box: BoundingBox) -> Bool {
  (x, y) = (item.x + item.width / 2.0, item.y + item.height / 2.0)
  box.x <= x <= box.x + box.width and box.y <= y <= box.y + box.height
}

// A plain click would scroll to its target by itself, which a mouse can't.
fn wheel_and_click(tab: BrowserTab, list: Str, target: Str) {
  for _ in 0..20 {
    if is_in_sight(tab.bounding_box(target), tab.bounding_box(list)) { return tab.click(target) }
    tab.scroll_by(list, 0.0, notch)
  }

  panic("the wheel never brought {target} into sight")
}

test "in a short window, the words fill the space, and the wheel reaches the last word and stray" {
  set_time_limit(120s)
  tab = open_game()
  tab.resize(1280, 540)
  play_words(tab, "stay stab stag step stem")
  tab.type("Your word", "st")
  list = tab.bounding_box(css(".words"))
  shown = tab.bounding_boxes(css(".words button")).filter(word => is_in_sight(word, list))
  expect shown.size >= 25 and list.y + list.height + 8.0 > tab.bounding_box(css(".message")).y
  wheel_and_click(tab, css(".words"), "Try STYLUS")
  expect tab.value("Your word") == "STYLUS" and charge(tab).starts_with("10 charge left")
  wheel_and_click(tab, css(".strays"), "Remove STEM")
  expect charge(tab).starts_with("11 charge left") and not words_played(tab).has("STEM")
}

// How many of the items never come into sight, as the wheel is turned until they stop moving.
fn missed_by_wheel(tab: BrowserTab, list: Str, items: Str) -> Int {
  var seen = Set<Int>(), before = List<BoundingBox>()
  loop {
    (box, places) = (tab.bounding_box(list), tab.bounding_boxes(items))
    if places == before { return places.size - seen.size }
    for i, place in places {
      if is_in_sight(place, box) { seen.add(i) }
    }

    before = places
    tab.scroll_by(list, 0.0, notch)
  }
}

// The least window that has the roomy layout, in pixels. site/style.css lists the layouts.
const roomy_width = 46 * 16
const roomy_height = 34 * 16

test "at any size, a plain wheel brings every listed word and every Remove button into sight" {
  set_time_limit(240s)
  width = each(1280, roomy_width, 390)
  tab = open_game()
  play_words(tab, "stay stab stag step stem stew star")
  for height in [390, 420, roomy_height - 1, roomy_height, 620, 800] {
    tab.resize(width, height)
    tab.reload()
    tab.type("Your word", "sta")
    is_roomy = width >= roomy_width and height >= roomy_height
    strays = if is_roomy { css(".rods") } else { css(".strays") }
    expect tab.count(css(".words button")) > 20 and tab.count(css(".stray .remove")) == 7
    expect (height, missed_by_wheel(tab, css(".words"), css(".words button"))) == (height, 0)
    expect (height, missed_by_wheel(tab, strays, css(".stray .remove"))) == (height, 0)
  }
}

test "clicking and typing at random breaks nothing" {
  set_time_limit(240s)
  open_game().run_random_steps(40)
}
