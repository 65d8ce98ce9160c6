// The state of the visit, and all that changes it.
import ./controls
import ./current
import ./geometry { Spot }
import ./leaving { Consent }
import ./paint/scene { Scene }
import ./rules/door { doorstep }
import ./rules/progress { Dig, Trip }
import ./rules/world { PictureId, World }
import ./saves { Finds }

// A picture has to stay lined up for this long, so that sweeping past the spot doesn't count.
const steady_seconds = 0.35
const fade_in_seconds = 3.5
const fade_out_seconds = 1.5

const dig_time = 1s
const remark_time = 5s
const most_holes = 20

// In millimeters a second.
const drain_rate = 260.0

// Once every picture is found, the player can go home and walk about in the past.
pub type Phase = searching | remembering | at_home

pub table Remark | words: Str {
  close          | "Close, love."
  silt           | "Only silt."
  not_here       | "Not here, love. Dig for it in the ruins."
}

pub live village_number = current.playing.village
pub live world = World(@village_number)
pub live progress = current.playing.progress
pub live pose = current.playing.walker.pose
pub live street = current.playing.street()

pub var chosen: PictureId = @progress.next_picture(@world) else 0
pub var is_raised = false
pub var wants_advice = false
pub var phase = Phase.searching
pub var is_door_open = false
var seconds_lined_up = 0.0

// The memory that the player is in, or has last walked on from.
pub var recalled: PictureId? = none

// The oldest hole is first.
pub var holes: List<Spot> = []

// What Gran has just said about a dig, and the keepsake that's just come up.
pub var remark: Remark? = none
pub var unearthed: PictureId? = none

// The water falls by whole millimeters, and this part of one is left for the next frame.
var drop_owed = 0.0

// How far the past has faded in, from 0 to 1.
pub var past_share = 0.0

pub live picture = @world.pictures[@chosen]
pub live standing = @progress.standing(@world, @chosen)
pub live is_close = @picture.is_close(@pose)
pub live is_draining = not @progress.has_uncovered(@progress.lowest_earned())
pub live is_over = @progress.is_complete() and not @is_draining
pub live is_in_memory = @phase == :remembering and @past_share == 1.0
pub live can_walk = @phase != :remembering or @is_in_memory
pub live at_her_door = doorstep(@progress, @world.whole.front_door(), @pose.spot)
pub live is_key_offered = @phase == :at_home and @at_her_door == :ready and not @is_door_open
pub live past_scene = Scene(@world.whole, :past)
pub live present_scene = Scene(@world.ruins, :present)

// A save may be older than a change to how villages are built, and have the player in a wall.
task start_in_the_open {
  current.change((edit visit) => visit.step_clear(@world.ruins))
}

task keep_pose {
  run while @phase != :remembering
  restart on @pose

  await sleep(400ms)
  saves.keep_pose(@village_number, @pose)
}

// A reload in a memory comes back to its viewpoint, wherever another tab has been since.
task keep_viewpoint {
  run while @phase == :remembering

  loop {
    saves.keep_pose(@village_number, @picture.viewpoint)
    await Window.wait_for(["pagehide"])
  }
}

// There may be room by now for a save that failed.
task keep_finds_on_parting {
  loop {
    await Window.wait_for(["visibilitychange", "pagehide"])
    saves.keep_finds(current.playing)
  }
}

task follow_other_tabs {
  restart on saves.finds

  catch_up(saves.finds)
}

task keep_time {
  var last_frame = await Window.next_frame()
  loop {
    now = await Window.next_frame()
    if now == last_frame { continue }

    // A longer frame than this could carry the player through a wall.
    advance(min(now - last_frame, 100.0) / 1000.0)
    last_frame = now
  }
}

fn advance(seconds: F64) {
  moves = controls.play(seconds)
  match @phase {
    :searching => {
      @past_share = max(0.0, @past_share - seconds / fade_out_seconds)
      if not dig.running {
        current.change((edit visit) => visit.walk(moves, seconds, @world.ruins))
        watch_for_match(seconds)
      }

      if @is_draining { drain(seconds) }
    }
    :remembering => {
      @past_share = min(1.0, @past_share + seconds / fade_in_seconds)
      if @past_share < 0.4 {
        current.change((edit visit) => visit.ease_toward(@picture.viewpoint, seconds * 6.0))
      }

      if @is_in_memory {
        @is_raised = false
        current.change((edit visit) => visit.walk_in_memory(moves, seconds, @world, @chosen))
      }
    }
    :at_home => {
      @past_share = min(1.0, @past_share + seconds / fade_in_seconds)
      current.change((edit visit) => visit.walk(moves, seconds, @world.whole))
    }
  }
}

fn drain(seconds: F64) {
  // The water waits until the player can see it go. A match may have just opened a memory.
  if @phase != :searching or @past_share != 0.0 { return }

  due = @drop_owed + seconds * drain_rate
  drop = u16(due.to_int_clamped(0, 1000))
  @drop_owed = due - F64(drop)
  current.drain(drop)
}

fn watch_for_match(seconds: F64) {
  is_lined_up =
    @is_raised and @progress.has_uncovered(@picture.street) and @picture.is_matched(@pose)
  @seconds_lined_up = if is_lined_up { @seconds_lined_up + seconds } else { 0.0 }
  if @seconds_lined_up < steady_seconds { return }

  // A picture that was found before brings back its past too, but doesn't move the water.
  var is_new = false
  current.change((edit visit) => is_new = visit.try_match(@world, @chosen))
  if is_new { saves.keep_finds(current.playing) }
  remember()
}

fn remember() {
  enter(:remembering)
  @recalled = @chosen
  @past_share = 0.0
  current.change((edit visit) => visit.stand_still())
  controls.release_all()
}

pub action dig() {
  skip if running

  if @phase != :searching { return say(:not_here) }
  current.change((edit visit) => visit.stand_still())
  await sleep(dig_time)

  var answer = Dig.silt
  current.change((edit visit) => answer = visit.dig(@world))
  @holes.push(@pose.spot)
  if @holes.size > most_holes { _ = @holes.remove(0) }
  match answer {
    :keepsake(id) => {
      saves.keep_finds(current.playing)
      controls.release_all()
      (@unearthed, @remark) = (id, none)
    }
    :close => say(:close)
    :silt => say(:silt)
  }
}

action say(words: Remark) {
  restart if running

  @remark = words
  await sleep(remark_time)
  @remark = none
}

pub fn put_in_the_tin() { @unearthed = none }

// Goes where the tin offers to, with that picture in the hand.
pub fn travel(id: PictureId) {
  var taken: Trip? = none
  current.change((edit visit) => taken = visit.travel(@world, id))
  trip = taken else return

  // A reload may come before the player has rested here.
  saves.keep_pose(@village_number, @pose)
  @chosen = id
  @is_raised = false
  match trip {
    :back => remember()
    :to_its_street => {
      enter(:searching)
      @past_share = 0.0
    }
  }
}

pub fn walk_on() {
  current.change((edit visit) => visit.leave_memory(@picture))
  return_to_the_ruins()
}

// Whatever the player was doing or being told is left behind.
fn enter(next: Phase) {
  dig.stop()
  @phase = next
  @is_door_open = false
  @remark = none
  @wants_advice = false
}

pub fn return_to_the_ruins() {
  enter(:searching)
  @is_raised = false
  @chosen = @progress.next_picture(@world) else @chosen
}

pub fn go_home() {
  // Someone who's standing in a ruin would be shut in when its doors came back.
  current.change((edit visit) => visit.step_clear(@world.whole))
  enter(:at_home)
  @recalled = none
}

pub fn use_key() {
  if not @is_key_offered { return }
  current.change((edit visit) => visit.look_in(@world.whole))
  controls.release_all()
  @is_door_open = true
}

pub fn begin_another_village(consent: Consent) { catch_up(Finds { village: consent.village + 1 }) }

fn catch_up(finds: Finds) {
  is_elsewhere = finds.village > @village_number
  current.change((edit visit) => visit.catch_up(finds.village, finds.found, dug: finds.dug))

  // Another tab may have saved over this one's finds, and a reload would then raise the water.
  saves.keep_finds(current.playing)
  if is_elsewhere {
    @past_share = 0.0
    @recalled = none
    @unearthed = none
    @holes = []
    return_to_the_ruins()
  }
}

pub fn choose(id: PictureId) {
  @chosen = id
  @remark = none
  if @standing == :drowned {
    @is_raised = false
    @wants_advice = false
  }
}

pub fn raise_or_lower() {
  @is_raised = not @is_raised and @standing != :drowned
  @remark = none
}

pub fn ask_gran() {
  @wants_advice = not @wants_advice and @standing != :drowned
  @remark = none
}

pub fn turn(radians: F64) { current.change((edit visit) => visit.turn(radians)) }

pub fn walk_to(spot: Spot) {
  if @can_walk { current.change((edit visit) => visit.head_for(spot)) }
}
