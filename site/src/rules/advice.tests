import math { tau }
import random
import vectors { vec2 }
import ../geometry { Spot, mix }
import ../village/structure { Structure }
import ../village/valley { Street, breadth, extent, road_y }
import ../village/village { Village, lane_x }
import ./progress { Progress }
import ./walker { Walker, arrival }
import ./walking { has_room }
import ./water { level_below }
import ./world { PictureId, World, picture_count }

// The player is at (x, y) from a viewpoint that faces along x, so positive y is to its left.
fn words_at(x: F64, y: F64, heading: F64) -> Text {
  viewpoint = Pose { spot: vec2(0.0, 100.0), heading: 0.0 }
  pose = Pose { spot: viewpoint.spot + vec2(x, y), heading }
  advise(pose, viewpoint, Route(viewpoint.spot, Village {}, 0))?.words() else "no way"
}

expect words_at(-15.0, 0.0, 0.0) == "Forward, about 20 paces."
expect words_at(0.0, -15.0, 0.0) == "Turn to your left, love."
expect words_at(15.0, 1.0, 0.0) == "Turn round to your right, love."
expect words_at(0.0, 3.0, 0.0) == "Step to your right, about 4 paces."
expect words_at(0.0, -0.8, 0.0) == "Step to your left, about 1 pace."
expect words_at(0.2, 0.0, 0.0) == "Back, just a whisker."
expect words_at(0.0, 0.0, 0.05) == "Turn a touch to your right, love."

// The cottage's front is at y = 102.5, with its doorway at x = 0. The viewpoint is uphill of it.
fn words_by_a_ruin(x: F64, y: F64, degrees: F64) -> Text {
  cottage = Structure { ..Structure(:cottage, vec2(0.0, 100.0), 0.0, 0), is_ruined: true }
  (ruins, viewpoint) =
    (Village { structures: [cottage] }, Pose { spot: vec2(2.0, 104.0), heading: 0.0 })
  pose = Pose { spot: vec2(x, y), heading: degrees.to_radians() }
  advise(pose, viewpoint, Route(viewpoint.spot, ruins, 0))?.words() else "no way"
}

test words_by_a_ruin {
  2.0, 96.0, 90.0   => "Turn to your right, love."
  0.0, 96.8, 0.0    => "Forward, about 6 paces."
  2.0, 108.0, 0.0   => "Step to your right, about 5 paces."
  0.0, 101.0, -90.0 => "Back, about 2 paces."
  0.0, 101.0, 0.0   => "Step to your left, about 2 paces."
  2.0, 101.0, 0.0   => "no way"
}

// Someone may tap a key for each word of Gran's, or hold it until she says something else, or go
// all of the paces before they listen again.
pub table Manner | frame: F64 {
  taps           | 0.1
  holds          | 0.03
  holds_jerkily  | 0.1
  counts_paces   | 0.03
}

// What someone walks through. The water has `to_fall` millimeters to go before it's down to
// `level`.
data Ground { village: read Village, level: Int, to_fall: Int = 0, memory: Spot? = none }

// Returns where someone who does as Gran says has come to, once she has no more to say or they've
// given up.
fn obey(from: Pose, manner: Manner, ground: Ground, gran: fn(Pose) -> Advice?) -> Pose {
  Ground { village, level, to_fall, memory } = ground
  var walker = Walker { pose: from }, held: Move? = none
  for frame in 0..20_000 {
    start = walker.pose
    Advice { move, size } = gran(start) else break
    if manner == :taps or held != move { walker = Walker { pose: start } }
    held = move
    fallen = (260.0 * manner.frame * F64(frame)).to_int_clamped(0, to_fall)
    walker.advance([move], manner.frame, village, level + to_fall - fallen, memory: memory)

    // Her paces are rounded, and nothing is in the way of the rest.
    paces = if manner == :counts_paces and move.turn == 0.0 { F64(size) - 0.5 } else { 0.0 }
    while (walker.pose.spot - start.spot).length() < paces * 0.75 - 0.2 {
      before = walker.pose.spot
      walker.advance([move], manner.frame, village, level, memory: memory)
      expect (walker.pose.spot - before).length().is_near(4.6 * walker.pace * manner.frame, 1e-9)
    }
  }

  walker.pose
}

fn follow_to_the_viewpoint(
  world: World,
  id: PictureId,
  from: Pose,
  manner: Manner,
  earned: Street,
  to_fall: Int = 0,
) -> Pose {
  (picture, route) = (world.pictures[id], route_to_viewpoint(world, id, earned))
  ground = Ground { village: world.ruins, level: level_below(earned), to_fall }
  obey(from, manner, ground, pose => {
    if picture.is_matched(pose) { none } else { advise(pose, picture.viewpoint, route) }
  })
}

// This walk is in the picture's memory, and begins on its viewpoint.
fn follow_to_the_keepsake(world: World, id: PictureId, manner: Manner, level: Int) -> Pose {
  (viewpoint, route) = (world.pictures[id].viewpoint, route_to_keepsake(world, id, level))
  ground = Ground { village: world.whole, level, memory: viewpoint.spot }
  obey(viewpoint, manner, ground, pose => {
    if is_underfoot(world.keepsakes[id], pose) { none } else { point_the_way(pose, route) }
  })
}

// Finds the pictures in order. `digs` has the player set out from each keepsake. Only someone who
// counts paces waits for the water to fall first.
pub fn play_to_the_end(world: World, manner: Manner, digs: Bool) {
  var progress = Progress([]), pose = arrival(0)
  while progress.next_picture(world) is some(id) {
    to_fall = if id == 0 or manner == :counts_paces { 0 } else { 1440 }
    pose =
      follow_to_the_viewpoint(world, id, pose, manner, progress.lowest_earned(), to_fall: to_fall)
    expect progress.try_match(world, id, pose)
    pose = world.pictures[id].viewpoint
    if digs {
      pose = follow_to_the_keepsake(world, id, manner, progress.level())
      expect (pose.spot - world.keepsakes[id]).length() < 0.6
      expect progress.dig(world, pose.spot) == :keepsake(id)
    }

    progress.recede(60_000)
  }

  expect progress.is_complete() and progress.level() == 330
}

test "someone who does nothing but what Gran says finds all twelve pictures, and their keepsakes" {
  set_time_limit(120s)
  world = World(u32(each(1..=20)))
  for manner in Manner.all {
    for digs in [false, true] { play_to_the_end(world, manner, digs) }
  }
}

// Every place that Gran has to lead from, down to this street. The roads and the lane are sampled.
fn places_to_ask(world: World, earned: Street, edit rng: random.Rng) -> List<Spot> {
  var places = List<Spot>()
  for id, picture in world.pictures {
    if picture.street <= earned { places.extend([picture.viewpoint.spot, world.keepsakes[id]]) }
  }

  for street in 0..=earned {
    aside = mix(-2.2, 2.2, rng.float())
    y = min(extent.to, road_y(street) + mix(-13.0, 26.0, rng.float()))
    places.extend([
      vec2(breadth.at(rng.float()), road_y(street) + aside),
      vec2(lane_x(y) + aside, y),
    ])
  }

  places
}

pub fn expect_to_be_led_from_anywhere(world: World, seed: Int, walks: Int) {
  var rng = random.new(seed)
  for _ in 0..walks {
    id = rng.below(picture_count)
    picture = world.pictures[id]
    earned = picture.street + rng.below(13 - picture.street)
    (level, manner) = (level_below(earned), Manner.all[rng.below(Manner.all.size)])
    places = places_to_ask(world, earned, edit rng)
    from = Pose { spot: places[rng.below(places.size)], heading: tau * rng.float() }
    expect has_room(from.spot, world.ruins)
    expect picture.is_matched(follow_to_the_viewpoint(world, id, from, manner, earned))

    end = follow_to_the_keepsake(world, id, manner, level)
    expect (end.spot - world.keepsakes[id]).length() < 0.6
  }
}

test "Gran leads from any viewpoint, keepsake, road or the lane, however far the water has fallen" {
  set_time_limit(120s)
  number = each<u32>(1, 2, 3, 182, 837)
  expect_to_be_led_from_anywhere(World(number), number, 40)
}
