// The state of the visit, and all that changes it.
import vectors { vec2 }
import ./controls
import ./geometry { Spot }
import ./paint/scene { Scene }
import ./rules/camera { Pose }
import ./rules/progress { Progress }
import ./rules/walker { Walker }
import ./rules/walking { has_room }
import ./rules/water { is_dry }
import ./rules/world { PictureId, World }
import ./saves
import ./village/valley { Street, road_y, street_at }
import ./village/village { lane_x }

var village_number = saves.finds.village
pub var world = World(@village_number)
pub var progress = Progress(saves.finds.found)
var walker = Walker { pose: resumed(saves.last_pose(@village_number), @world, @progress) }
pub var chosen: PictureId = @progress.next_picture(@world) else 0
pub var is_raised = false

pub live pose = @walker.pose
pub live picture = @world.pictures[@chosen]
pub live standing = @progress.standing(@world, @chosen)
pub live is_close = @picture.is_close(@pose)
pub live past_scene = Scene(@world.whole, :past)
pub live present_scene = Scene(@world.ruins, :present)

// The shore belongs to the last street that came out of the water.
pub live street = min(street_at(@pose.spot), @progress.lowest_street())

// On the lane above a street, looking down at the water.
fn arrival(above: Street) -> Pose {
  y = road_y(above) + 6.0
  Pose.facing(vec2(lane_x(y), y), vec2(lane_x(y - 20.0), y - 20.0))
}

// A saved pose is used only if the player could have walked there.
fn resumed(saved: Pose?, place: World, reached: Progress) -> Pose {
  fresh = arrival(reached.lowest_street())
  last = saved else return fresh
  if is_dry(last.spot, reached.level()) and has_room(last.spot, place.ruins) { last } else { fresh }
}

task keep_pose {
  restart on @pose

  await sleep(400ms)
  saves.keep_pose(@village_number, @pose)
}

task follow_other_tabs {
  restart on saves.finds

  if saves.finds.village == @village_number {
    for id in saves.finds.found { @progress.record(id) }
  }
}

task keep_time {
  var last_frame = await Window.next_frame()
  loop {
    now = await Window.next_frame()

    // A longer frame than this could carry the player through a wall.
    advance(min(now - last_frame, 100.0) / 1000.0)
    last_frame = now
  }
}

fn advance(seconds: F64) {
  @walker.advance(controls.moves, seconds, @world.ruins, @progress.level())
}

pub fn choose(id: PictureId) {
  @chosen = id
  if @standing == :drowned { @is_raised = false }
}

pub fn raise_or_lower() { @is_raised = not @is_raised and @standing != :drowned }

pub fn turn(radians: F64) { @walker.pose.heading += radians }
pub fn walk_to(spot: Spot) { @walker.goal = spot }
