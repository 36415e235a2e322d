// Getting over a save that failed, and telling the player of it.
import json { Json }
import storage

pub var shows_notice = false

pub fn raise_notice() { @shows_notice = true }
pub fn dismiss_notice() { @shows_notice = false }

// A slot that has failed to save stops following other tabs, and once one of them has saved, it
// never saves a change again. So every change goes through a keeper. `key` is the slot's, and
// `merge` adds to what another tab has saved whatever should outlast that of this tab's value.
pub helper keeper<T: Json + Copy + Owned>(slot: storage.slot<T>, key: Str, merge: fn(T, T) -> T) {
  // What was in storage when a save last failed.
  var stored: Text? = none

  pub fn change(make_change: pure fn(edit T)) {
    catch_up()
    had_failed = slot.has_failed
    slot.change(make_change)
    if not slot.has_failed { return }
    @stored = Storage.get(:local, key)
    if not had_failed { raise_notice() }
  }

  pub fn catch_up() {
    if not slot.has_failed { return }
    latest = Storage.get(:local, key)
    theirs = if latest != @stored and latest is some(text) {
      json.try_decode<T>(text)
    } else {
      none
    }

    slot.set(if theirs is some(value) { merge(value, slot.value) } else { slot.value })
    @stored = latest
  }
}

pub view Notice() {
  if @shows_notice {
    <div class="notice" role="alert">
      <span>"Your changes couldn't be saved on this device."</span>
      <button class="link" on.click={dismiss_notice()}>"Dismiss"</button>
    </div>
  }
}
