// Tells the player about something that couldn't be read.
import widgets/toasts

// The message stays until it's dismissed.
pub action report(message: Text) {
  queue if running

  // A screen reader announces only what's added to a list that's already on the page.
  await next_draw()
  toasts.show(message, kind: :warning, duration: 0s)
}
