// Keeps the player's progress and Mute in the browser, and goes on when a save fails or is damaged.
import storage
import ./rules/damage { read_intact }
import ./rules/local_copy { LocalCopy }
import ./rules/progress { Progress }

const key = "progress"

// `on.outside_change` runs when another tab may have changed the progress.
pub helper browser_save(on.outside_change) {
  var local = LocalCopy.of(Storage.get(:local, key))
  pub live progress = @local.progress
  pub live damage = @local.damage

  // This slot makes every write. It has to go on refusing a damaged text, since that's what has it
  // copy the text to "progress.unread" before saving over it. Its own value is no use, since it
  // stops following other tabs once a save has failed.
  live progress_slot = storage.slot(
    key,
    Progress {},
    from_text: read_intact,
    shows_notice: false,
    on.outside_change: catch_up(),
  )

  // Nothing reads this, since it listens just by being here. It hears the saves that the slot
  // doesn't report, such as those that come after a failed one.
  live other_tabs = storage.watch(key, on.outside_change: catch_up())

  live mute_slot = storage.slot("muted", false, shows_notice: false)
  pub live is_muted = @mute_slot.value

  // Whether the page shows the notice of a failed save.
  pub live has_failed = @progress_slot.has_failed or @mute_slot.has_failed

  fn catch_up() {
    read_storage()
    on.outside_change()
  }

  fn read_storage() { @local.take_in(Storage.get(:local, key)) }

  // Makes the change to all that can be read of the newest save, and saves any earlier ones with
  // it.
  pub fn change<R: Owned>(make_change: pure fn(edit Progress) -> R) -> R {
    read_storage()
    before = copy @local.progress
    outcome = make_change(edit @local.progress)
    if @progress_slot.has_failed or @local.progress != before {
      // The slot may still hold its value from before the damage, and won't write one that equals
      // it. So it gets what's left first, in case this change puts back just what the damage took.
      if @damage is not none and not @progress_slot.has_failed { @progress_slot.set(before) }
      @progress_slot.set(@local.progress)

      // A tab doesn't hear its own write. Reading it back is what counts these moves as saved, and
      // ends a warning of damage. If the write failed, there's nothing new to read.
      read_storage()
    }

    outcome
  }

  pub fn toggle_mute() { @mute_slot.set(not @is_muted) }

  // If Mute couldn't be saved, each move tries it again, so that the notice goes once there's room.
  task retry_mute {
    restart on @progress

    if @mute_slot.has_failed { @mute_slot.set(@is_muted) }
  }
}
