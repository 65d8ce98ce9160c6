// Notices when the player has lined up the picture that they're holding.
import ./current
import ./game
import ./hand
import ./saves
import ./transitions

// A picture has to stay lined up for this long, so that sweeping past the spot doesn't count.
const steady_seconds = 0.35

var seconds_lined_up = 0.0

pub fn watch_for_match(seconds: F64) {
  is_lined_up = hand.is_raised
    and game.progress.has_uncovered(hand.picture.street)
    and hand.picture.is_matched(game.pose)
  @seconds_lined_up = if is_lined_up { @seconds_lined_up + seconds } else { 0.0 }
  if @seconds_lined_up < steady_seconds { return }

  // A picture that was found before brings back its past too, but doesn't move the water.
  var is_new = false
  current.change((edit visit) => is_new = visit.try_match(game.world, hand.chosen))
  if is_new { saves.keep_finds(current.playing) }
  transitions.remember()
}
