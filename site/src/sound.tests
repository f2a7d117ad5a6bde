import test_tabs { wait }
import ./player { open_game, play_words, press_keys }

with test_tabs, Speaker = FakeSpeaker {}

// Here no sound ever dies away by itself.
type FakeSpeaker { sounding: List<Sound> = [] }

FakeSpeaker is Speaker {
  fn play(edit self, sound: Sound) { @sounding.push(sound) }
  fn silence(edit self) { @sounding.clear() }
}

test "each letter makes a note and a word crackles, but a refusal and a removal are silent" {
  set_time_limit(120s)
  tab = open_game()
  var heard: List<Sound> = [:letters("S"), :letters("ST"), :letters("STO")]
  press_keys(tab, "sto")
  expect Speaker.sounding == heard
  tab.press("enter")
  expect Speaker.sounding == heard
  press_keys(tab, "w")
  tab.press("enter")
  heard.extend([:letters("STOW"), :crackle])
  expect Speaker.sounding == heard
  tab.click("Remove STOW")
  expect Speaker.sounding == heard
}

test "Mute stops the thunder that's rolling" {
  set_time_limit(120s)
  tab = open_game()
  play_words(tab, "stare stow storm stork sticky")
  wait(1s)
  expect Speaker.sounding.last() == :thunder
  tab.click("Mute")
  expect Speaker.sounding.is_empty()
}

type Step = encore | win_again | toggle_mute | mute_elsewhere

test "nothing sounds while muted, and thunder never piles up" {
  set_time_limit(120s)
  tab = open_game()
  play_words(tab, "stare stow storm stork sticky")
  for step in [
    Step.encore,
    :encore,
    :win_again,
    :mute_elsewhere,
    :encore,
    :win_again,
    :toggle_mute,
    :encore,
    :toggle_mute,
  ] {
    match step {
      :encore => tab.click("Flash again")
      :win_again => {
        tab.click("Remove STOW")
        play_words(tab, "stow")
      }
      :toggle_mute => tab.click("Mute")
      :mute_elsewhere => tab.store(:local, "muted", "true")
    }

    if tab.attribute("Mute", "aria-pressed") == "true" or step == :toggle_mute {
      expect Speaker.sounding.is_empty()
    } else {
      expect Speaker.sounding.count(sound => sound == :thunder) == 1
    }
  }
}
