// Getting over a save that failed.
import json { Json }
import storage
import ./notice

// A slot that has failed to save stops following other tabs, and once one of them has saved, it
// never saves a change again. So every change goes through a keeper. `key` is the slot's, and
// `merge` adds to what another tab has saved whatever should outlast that of this tab's value.
pub helper keeper<T: Json + Copy + Owned>(slot: storage.slot<T>, key: Str, merge: fn(T, T) -> T) {
  // What was in storage when a save last failed.
  var stored: Text? = none

  pub live value = slot.value

  // `is_of_flush` marks a change that records a new flush, or the try or stars that came of one.
  pub fn change(make_change: pure fn(edit T), is_of_flush: Bool = false) {
    was_saved = catch_up()
    slot.change(make_change)
    if not slot.has_failed { return }
    @stored = Storage.get(:local, key)
    notice.update(:save_failed(is_first: was_saved, is_of_flush: is_of_flush))
  }

  // Tries again to save what couldn't be saved, and returns whether it's all saved now.
  pub fn catch_up() -> Bool {
    if not slot.has_failed { return true }
    latest = Storage.get(:local, key)
    theirs = if latest != @stored and latest is some(text) {
      json.try_decode<T>(text)
    } else {
      none
    }

    slot.set(if theirs is some(other) { merge(other, slot.value) } else { slot.value })
    @stored = latest
    not slot.has_failed
  }
}
