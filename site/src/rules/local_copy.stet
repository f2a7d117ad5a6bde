// One tab's copy of the save, which may be behind another tab's, or ahead of what could be saved.
import ./damage { Reading, read_save }
import ./merge { merged }
import ./progress { Progress }

pub type Damage = partial | total

pub type LocalCopy {
  // The text that was last found in the storage, and what's wrong with it.
  text: Text? = none,
  pub readonly damage: Damage? = none,
  // What could last be read of the save, and the same with any moves that haven't been saved.
  saved: Progress = Progress {},
  pub progress: Progress = Progress {},
}

// Here and below, the text is none if nothing is saved.
pub fn LocalCopy.of(text: Text?) -> LocalCopy {
  var local = LocalCopy {}
  local.take_in(text)
  local
}

// Catches up with the storage's text. If that can't be read at all, the tab keeps what it had.
pub fn LocalCopy.take_in(edit self, text: Text?) {
  if text == @text { return }
  @text = text
  reading: Reading = if text is some(found) { read_save(found) } else { :intact(Progress {}) }
  match take reading {
    :intact(newer) => @move_on_to(newer, none)
    :salvaged(rest) => @move_on_to(rest, :partial)
    :unreadable => @damage = :total
  }
}

fn LocalCopy.move_on_to(edit self, take newer: Progress, damage: Damage?) {
  @progress = merged(@saved, @progress, newer)
  @saved = newer
  @damage = damage
}
