// Tells the player that something wasn't saved. A slot's own notice won't do, since it shows only
// for the first of several failures in a row.
import widgets/toasts

// There's one notice at a time, and it stays until it's dismissed.
pub action say_unsaved() {
  skip if running

  text = "Your changes couldn't be saved on this device."
  _ = await toasts.show_with_button(text, "Dismiss", kind: :error, duration: 0s)
}
