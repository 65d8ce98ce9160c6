// What happens in each frame: the past fades, the player walks and the water falls.
import ./controls
import ./current
import ./digging
import ./game
import ./hand
import ./matching { watch_for_match }

// In millimeters a second.
const drain_rate = 260.0

// The water falls by whole millimeters, and this part of one is left for the next frame.
var drop_owed = 0.0

task keep_time {
  var last_frame = await Window.next_frame()
  loop {
    now = await Window.next_frame()
    if now == last_frame { continue }

    // A longer frame than this could carry the player through a wall.
    advance(min(now - last_frame, 100.0) / 1000.0)
    last_frame = now
  }
}

fn advance(seconds: F64) {
  moves = controls.play(seconds)
  game.fade(seconds)
  match game.phase {
    :searching => {
      if not digging.dig.running {
        current.change((edit visit) => visit.walk(moves, seconds, game.world.ruins))
        watch_for_match(seconds)
      }

      if game.is_draining { let_the_water_down(seconds) }
    }
    :remembering => {
      if game.past_share < 0.4 {
        current.change((edit visit) => visit.ease_toward(hand.picture.viewpoint, seconds * 6.0))
      }

      if game.is_in_memory {
        hand.lower()
        current.change(
          (edit visit) => visit.walk_in_memory(moves, seconds, game.world, hand.chosen)
        )
      }
    }
    :at_home => current.change((edit visit) => visit.walk(moves, seconds, game.world.whole))
  }
}

fn let_the_water_down(seconds: F64) {
  // The water waits until the player can see it go. A match may have just opened a memory.
  if game.phase != :searching or game.past_share != 0.0 { return }

  due = @drop_owed + seconds * drain_rate
  drop = u16(due.to_int_clamped(0, 1000))
  @drop_owed = due - F64(drop)
  current.drain(drop)
}
