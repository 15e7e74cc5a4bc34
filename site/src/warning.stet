import widgets/toasts

// Shows a warning, which stays until it's dismissed, or its caller is stopped.
pub fn show(message: Str) {
  // A screen reader announces what's added to the list of toasts, and not what it came with.
  await sleep(250ms)
  _ = await toasts.show_with_button(message, "OK", kind: :warning, duration: 0s)
}
