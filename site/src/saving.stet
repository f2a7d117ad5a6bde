// Keeps the player's progress in the browser, and goes on from what's left of a damaged save.
import storage
import ./rules/damage { Damage, damage_in }
import ./rules/progress { Progress }

const key = "progress"

pub helper saved_progress(on.outside_change) {
  // The slot makes every write. It has to go on refusing a damaged text, since that's what has it
  // copy the text to "progress.unread" before saving over it.
  live slot =
    storage.slot(key, Progress {}, shows_notice: false, on.outside_change: on.outside_change())

  pub live has_failed = @slot.has_failed

  var text = Storage.get(:local, key)
  pub var damage: Damage? = if @text is some(text) { damage_in(text) } else { none }
  pub live value = if @damage is some(:partial(rest)) { rest } else { @slot.value }

  live other_tabs = storage.watch(key, on.outside_change: {
    read_again()
    on.outside_change()
  })

  fn read_again() {
    newest = Storage.get(:local, key)
    if newest == @text { return }
    @damage = if newest is some(text) { damage_in(text) } else { none }
    @text = newest
  }

  // Makes the change to all that can be read of the newest save.
  pub fn change<R: Owned>(make_change: pure fn(edit Progress) -> R) -> R {
    read_again()
    outcome = if @damage is some(:partial(rest)) {
      var changed = copy rest
      made = make_change(edit changed)
      if changed != rest { save_over_damage(changed) }
      made
    } else {
      @slot.change(make_change)
    }

    read_again()
    outcome
  }

  fn save_over_damage(changed: Progress) {
    // The slot still holds its value from before the damage, and won't write one that equals it. So
    // it gets what's left first, in case this change puts back just what the damage took.
    @slot.set(@value)
    @slot.set(changed)

    // The damaged text is still there if storage is full, but play goes on.
    if @slot.has_failed { @damage = :partial(changed) }
  }
}
