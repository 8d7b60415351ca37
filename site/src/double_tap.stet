// The second half of a double tap mustn't press whatever the first half brought up.

// A view that has one of these keeps its buttons disabled until it's ready.
pub helper double_tap_guard() {
  pub var is_ready = false

  task get_ready {
    await sleep(700ms)
    @is_ready = true
  }
}
