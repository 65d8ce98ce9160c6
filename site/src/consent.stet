// Leaving a village loses its finds, so the player has to agree to it. Any code in this file could
// make a Consent without asking, so it has the question and nothing else.
import browser
import vectors { Vec2, vec2 }
import widgets/dialog
import ./game

// The number of a village that has another after it.
pub type Leavable = u32 where it < u32.max_value()

// A yes, and the village that it was about. Another tab may have moved on since it was asked.
pub check Consent { pub village: Leavable }

data Tap { spot: Vec2<F64>, time: MonotonicTime }

// Two taps this many pixels apart are on the same spot.
const fingertip = 44.0

// This is a little over two seconds, since a busy page hears of a tap late.
const double_tap_time = 2200ms

var last_tap: Tap? = none

// This captures, since a tap in a dialog doesn't bubble out of it.
task note_taps {
  document.on_pointerdown(
    event => @last_tap = Tap {
      spot: vec2(event.client_x, event.client_y),
      time: Clock.monotonic(),
    },
    capture: true,
  )
}

fn is_double_tap(earlier: Tap?, later: Tap?) -> Bool {
  (some(first), some(second)) = (earlier, later) else return false
  second.time - first.time <= double_tap_time and (second.spot - first.spot).length() <= fingertip
}

// Asks about the village that the player is in, so that a caller can't get a yes to another.
pub fn ask_to_leave() -> Consent? {
  claim if result is some(consent) {
    consent.village == old game.village_number and dialog.confirm returned true
  }

  village = try Leavable.of(game.village_number)
  detail = "It has the same story, with new ruins and viewpoints. You can’t come back to this one."
  question = "Start again in another village?"
  opening_tap = @last_tap.take()
  while await dialog.confirm(question, detail: detail, accept: "Start again") {
    // The yes may open under the player's finger. A second tap there has the question asked again.
    if not is_double_tap(opening_tap, @last_tap.take()) { return Consent { village } }
  }

  none
}
