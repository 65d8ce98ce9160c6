// What the whole page reads: the game that's being played, and how much of the past is showing.
import ./current
import ./geometry { Spot }
import ./paint/scene { Scene }
import ./rules/world { World }

const fade_in_seconds = 3.5
const fade_out_seconds = 1.5

// Once every picture is found, the player can go home and walk about in the past.
pub type Phase = searching | remembering | at_home

pub live village_number = current.playing.village
pub live world = World(@village_number)
pub live progress = current.playing.progress
pub live pose = current.playing.walker.pose
pub live street = current.playing.street()

pub var phase = Phase.searching

// The viewpoint that the past's mist stands round. It stays while a memory fades out, and the
// village as it was has none.
pub var mist_center: Spot? = none

// How far the past has faded in, from 0 to 1.
pub var past_share = 0.0

pub live is_draining = not @progress.has_uncovered(@progress.lowest_earned())
pub live is_over = @progress.is_complete() and not @is_draining
pub live is_in_memory = @phase == :remembering and @past_share == 1.0
pub live can_walk = @phase != :remembering or @is_in_memory
pub live past_scene = Scene(@world.whole, :past)
pub live present_scene = Scene(@world.ruins, :present)

// Only transitions.stet may call these two, since it also ends whatever the last scene had.
pub fn set_phase(phase: Phase, is_a_cut: Bool) {
  @phase = phase
  if is_a_cut { @past_share = 0.0 }
}

pub fn set_mist(center: Spot?) { @mist_center = center }

// Takes the past a frame's worth toward hidden in the ruins, and toward shown anywhere else.
pub fn fade(seconds: F64) {
  @past_share = if @phase == :searching {
    max(0.0, @past_share - seconds / fade_out_seconds)
  } else {
    min(1.0, @past_share + seconds / fade_in_seconds)
  }
}

pub fn turn(radians: F64) { current.change((edit visit) => visit.turn(radians)) }

pub fn walk_to(spot: Spot) {
  if @can_walk { current.change((edit visit) => visit.head_for(spot)) }
}
