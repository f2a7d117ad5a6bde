test "the sky brightens only twice, since a strobe can harm people" {
  rises = List.filled_by(600, frame => glare(F64(frame + 1) / 60.0) > glare(F64(frame) / 60.0))
  expect rises.count(is_rising => is_rising) == 2
}
