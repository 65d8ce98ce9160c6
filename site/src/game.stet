// The state of the visit, and all that changes it.
import ./controls
import ./current
import ./geometry { Spot }
import ./paint/scene { Scene }
import ./rules/door { doorstep }
import ./rules/progress { Dig }
import ./rules/world { PictureId, World }
import ./saves

const fade_in_seconds = 3.5
const fade_out_seconds = 1.5

const dig_time = 1s
const remark_time = 5s
const most_holes = 20

// Once every picture is found, the player can go home and walk about in the past.
pub type Phase = searching | remembering | at_home

pub table Remark | words: Str {
  close          | "Close, love."
  silt           | "Only silt."
  not_here       | "Not here, love. Dig for it in the ruins."
}

pub live village_number = current.playing.village
pub live world = World(@village_number)
pub live progress = current.playing.progress
pub live pose = current.playing.walker.pose
pub live street = current.playing.street()

pub var chosen: PictureId = @progress.next_picture(@world) else 0
pub var is_raised = false
pub var wants_advice = false
pub var phase = Phase.searching
pub var is_door_open = false

// The viewpoint that the past's mist stands round. It stays while a memory fades out, and the
// village as it was has none.
pub var mist_center: Spot? = none

// The oldest hole is first.
pub var holes: List<Spot> = []

// What Gran has just said about a dig, and the keepsake that's just come up.
pub var remark: Remark? = none
pub var unearthed: PictureId? = none

// How far the past has faded in, from 0 to 1.
pub var past_share = 0.0

pub live picture = @world.pictures[@chosen]
pub live standing = @progress.standing(@world, @chosen)
pub live is_close = @picture.is_close(@pose)
pub live is_draining = not @progress.has_uncovered(@progress.lowest_earned())
pub live is_over = @progress.is_complete() and not @is_draining
pub live is_in_memory = @phase == :remembering and @past_share == 1.0
pub live can_walk = @phase != :remembering or @is_in_memory
pub live at_her_door = doorstep(@progress, @world.whole.front_door(), @pose.spot)
pub live is_key_offered = @phase == :at_home and @at_her_door == :ready and not @is_door_open
pub live past_scene = Scene(@world.whole, :past)
pub live present_scene = Scene(@world.ruins, :present)

// Only transitions.stet may call these two, since it also ends whatever the last scene had.
pub fn set_phase(phase: Phase, is_a_cut: Bool) {
  @phase = phase
  if is_a_cut { @past_share = 0.0 }
}

pub fn set_mist(center: Spot?) { @mist_center = center }

pub fn fade(seconds: F64) {
  @past_share = if @phase == :searching {
    max(0.0, @past_share - seconds / fade_out_seconds)
  } else {
    min(1.0, @past_share + seconds / fade_in_seconds)
  }
}

pub action dig() {
  skip if running

  if @phase != :searching { return say(:not_here) }
  current.change((edit visit) => visit.stand_still())
  await sleep(dig_time)

  var answer = Dig.silt
  current.change((edit visit) => answer = visit.dig(@world))
  @holes.push(@pose.spot)
  if @holes.size > most_holes { _ = @holes.remove(0) }
  match answer {
    :keepsake(id) => {
      saves.keep_finds(current.playing)
      controls.release_all()
      (@unearthed, @remark) = (id, none)
    }
    :close => say(:close)
    :silt => say(:silt)
  }
}

action say(words: Remark) {
  restart if running

  @remark = words
  await sleep(remark_time)
  @remark = none
}

pub fn put_in_the_tin() { @unearthed = none }

pub fn use_key() {
  if not @is_key_offered { return }
  current.change((edit visit) => visit.look_in(@world.whole))
  controls.release_all()
  @is_door_open = true
}

pub fn choose(id: PictureId) {
  @chosen = id
  @remark = none
  if @standing == :drowned {
    @is_raised = false
    @wants_advice = false
  }
}

pub fn raise_or_lower() {
  @is_raised = not @is_raised and @standing != :drowned
  @remark = none
}

pub fn lower() { @is_raised = false }

pub fn ask_gran() {
  @wants_advice = not @wants_advice and @standing != :drowned
  @remark = none
}

pub fn take_the_next() { @chosen = @progress.next_picture(@world) else @chosen }
pub fn end_remark() { @remark = none }
pub fn stop_leading() { @wants_advice = false }
pub fn shut() { @is_door_open = false }

pub fn clear_away() {
  @holes = []
  @unearthed = none
}

pub fn turn(radians: F64) { current.change((edit visit) => visit.turn(radians)) }

pub fn walk_to(spot: Spot) {
  if @can_walk { current.change((edit visit) => visit.head_for(spot)) }
}
