// Telling the player that something couldn't be saved.

var is_shown = false

// `is_first` means that the slot had nothing unsaved until now.
pub type Event =
  | save_failed(is_first: Bool, is_of_flush: Bool)
  | move_ended(is_all_saved: Bool)
  | dismissed

// This alone decides whether the notice shows. Each flush that can't be saved brings it, however
// often it has been dismissed, and any other change brings it only when saving first fails.
pub fn update(event: Event) {
  @is_shown = match event {
    :save_failed(is_first, is_of_flush) => @is_shown or is_first or is_of_flush
    :move_ended(is_all_saved) => @is_shown and not is_all_saved
    :dismissed => false
  }
}

pub view Notice() {
  if @is_shown {
    <div class="notice" role="alert">
      <span>"Your changes couldn't be saved on this device."</span>
      <button class="link" on.click={update(:dismissed)}>"Dismiss"</button>
    </div>
  }
}
