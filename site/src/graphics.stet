// When the browser's graphics are reset, it hands each canvas back blank.
import browser

// Whatever paints a canvas has to do so again when this changes.
pub var resets = 0

// The event doesn't bubble, so this captures.
task count_resets {
  document.on_contextrestored(_ => @resets += 1, capture: true)
}
