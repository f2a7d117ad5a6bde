// Keeps the player's progress in the browser, and goes on when a save fails or is damaged.
import storage
import ./rules/damage { Damage, damage_in, read_sound }
import ./rules/merge { merged }
import ./rules/progress { Progress }

const key = "progress"

pub helper saved_progress(on.outside_change) {
  // The slot makes every write. It has to go on refusing a damaged text, since that's what has it
  // copy the text to "progress.unread" before saving over it. Its own value is no use, since it
  // stops following other tabs once a save has failed.
  live slot = storage.slot(
    key,
    Progress {},
    from_text: read_sound,
    shows_notice: false,
    on.outside_change: catch_up(),
  )

  live other_tabs = storage.watch(key, on.outside_change: catch_up())
  pub live has_failed = @slot.has_failed

  var text = Storage.get(:local, key)
  pub var damage: Damage? = if @text is some(text) { damage_in(text) } else { none }

  // What could last be read of the save, and the same with any moves that haven't been saved.
  var stored = readable_part(@text, @damage) else Progress {}
  pub var value = @stored

  fn catch_up() {
    read_again()
    on.outside_change()
  }

  fn read_again() {
    newest = Storage.get(:local, key)
    if newest == @text { return }
    @damage = if newest is some(text) { damage_in(text) } else { none }
    @text = newest
    readable = readable_part(@text, @damage) else return
    @value = merged(@stored, @value, readable)
    @stored = readable
  }

  // Makes the change to all that can be read of the newest save, and saves any earlier ones with
  // it.
  pub fn change<R: Owned>(make_change: pure fn(edit Progress) -> R) -> R {
    read_again()
    before = copy @value
    outcome = make_change(edit @value)
    if @has_failed or @value != before {
      // The slot may still hold its value from before the damage, and won't write one that equals
      // it. So it gets what's left first, in case this change puts back just what the damage took.
      if @damage is not none and not @has_failed { @slot.set(before) }
      @slot.set(@value)
      read_again()
    }

    outcome
  }
}

// It's none if the text can't be read at all.
fn readable_part(text: Text?, damage: Damage?) -> Progress? {
  match damage {
    none => read_sound(text else return Progress {})
    some(:partial(rest)) => rest
    some(:total) => none
  }
}
