import vectors { vec2 }

test "a segment runs from the letter before it to its own spot" {
  line = segment_line(Layout { width: 880.0, height: 800.0 }, "STORK")
  expect line.first() == vec2(360.0, 456.0) and line.last() == vec2(520.0, 536.0)
  expect part_of(line, 0.0).is_empty() and part_of(line, 1.0) == line
}
