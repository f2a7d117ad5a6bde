import test_tabs { wait }
import ./player { open_game, play_words }

// Here no sound ever dies away by itself.
type FakeSpeaker { sounding: List<Sound> = [] }

FakeSpeaker is Speaker {
  fn play(edit self, sound: Sound) { @sounding.push(sound) }
}

test "Mute stops the thunder that's rolling" with test_tabs, Speaker = FakeSpeaker {} {
  set_time_limit(120s)
  tab = open_game()
  play_words(tab, "stare stow storm stork sticky")
  wait(1s)
  expect Speaker.sounding.last() == :thunder
  tab.click("Mute")
  expect Speaker.sounding.is_empty()
}
