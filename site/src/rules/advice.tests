import vectors { vec2 }
import ../geometry { mix }
import ../village/valley { road_y }
import ../village/village { lane_x }
import ./progress { Progress }
import ./walker { Walker }
import ./water { level_below }
import ./world { World }

// The viewpoint is at the origin and faces along x, so positive y is to its left.
fn words_at(x: F64, y: F64, heading: F64) -> Text {
  advise(Pose { spot: vec2(x, y), heading }, Pose { spot: vec2(0.0, 0.0), heading: 0.0 }).words()
}

expect words_at(-15.0, 0.0, 0.0) == "Forward, about 20 paces."
expect words_at(0.0, -15.0, 0.0) == "Turn to your left, love."
expect words_at(15.0, 1.0, 0.0) == "Turn round to your right, love."
expect words_at(0.0, 3.0, 0.0) == "Step to your right, about 4 paces."
expect words_at(0.0, -0.8, 0.0) == "Step to your left, about 1 pace."
expect words_at(0.2, 0.0, 0.0) == "Back, just a whisker."
expect words_at(0.0, 0.0, 0.05) == "Turn a touch to your right, love."

test "someone who keeps to the roads and then does as Gran says finds all twelve pictures" {
  set_time_limit(120s)
  play_to_the_end(World(u32(each(1..=6))))
}

pub fn play_to_the_end(world: World) {
  var progress = Progress([])
  var walker = Walker { pose: Pose { spot: vec2(0.0, road_y(0)), heading: 0.0 } }
  var road = road_y(0)
  while progress.next_picture(world) is some(id) {
    viewpoint = world.pictures[id].viewpoint
    next_road = road_y(world.pictures[id].street)
    var route = [0.0, 0.25, 0.5, 0.75, 1.0]
      .map(share => mix(road, next_road, share))
      .map(y => vec2(lane_x(y), y))
    route.push(vec2(viewpoint.spot.x, next_road))
    road = next_road
    for goal in route {
      walker.goal = goal
      while walker.goal is not none { walker.advance([], 0.1, world.ruins, progress.level()) }
    }

    for _ in 0..3000 {
      if progress.try_match(world, id, walker.pose) { break }
      walker = Walker { pose: walker.pose }  // Each move is a separate tap.
      walker.advance([advise(walker.pose, viewpoint).move], 0.1, world.ruins, progress.level())
    }

    expect progress.has_found(id)
    progress.recede(60_000)
  }

  expect progress.is_complete() and progress.level() == 330
}

test "someone who does as Gran says in a memory comes to its keepsake" {
  set_time_limit(120s)
  world = World(u32(each(1..=3)))
  for id, spot in world.keepsakes {
    picture = world.pictures[id]
    var walker = Walker { pose: picture.viewpoint }
    for _ in 0..3000 {
      if (walker.pose.spot - spot).length() < 0.6 { break }
      walker = Walker { pose: walker.pose }  // Each move is a separate tap.
      move = point_the_way(walker.pose, spot).move
      walker.advance(
        [move],
        0.1,
        world.whole,
        level_below(picture.street),
        memory: picture.viewpoint.spot,
      )
    }

    expect (walker.pose.spot - spot).length() < 0.6
  }
}
