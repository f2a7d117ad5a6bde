const storm = `{"attempts":[[1,{"words":["STORM"]}]]}`
const storm_and_junk = `{"attempts":[7,[1,{"words":["STORM"]}]]}`

fn state_of(local: LocalCopy) -> (List<Text>, Damage?) {
  (local.progress.attempt(1).words, local.damage)
}

expect state_of(LocalCopy.of(none)) == ([], none)
expect state_of(LocalCopy.of(storm)) == (["STORM"], none)
expect state_of(LocalCopy.of(storm_and_junk)) == (["STORM"], :partial)
expect state_of(LocalCopy.of("[")) == ([], :total)

test "a copy outlasts a text that can't be read, and only its unsaved moves outlast a cleared one" {
  var local = LocalCopy.of(storm)
  local.progress.count_hint(2)
  local.take_in("[")
  expect state_of(local) == (["STORM"], :total)
  local.take_in(none)
  expect state_of(local) == ([], none) and local.progress.attempt(2).hints == 1
}
