import math { tau }
import random
import vectors { vec2, vec3 }
import ../village/valley { ground_height, last_street, road_y }
import ../village/village { lane_x }
import ./progress { Progress }
import ./walker { Walker }
import ./world { World }

// Feels about for stone that's a meter above the ground, within 3 m.
fn has_a_wall_near(spot: Spot, ruins: Village) -> Bool {
  nearby = ruins.structures.filter(it => (it.axes.origin - spot).length() < 12.0)
  for probe in 0..120 * 30 {
    at = Axes(spot, tau * F64(probe % 120) / 120.0).spot(F64(probe / 120 + 1) / 10.0, 0.0)
    point = vec3(at.x, at.y, ground_height(at) + 1.0)
    if nearby.any(structure => structure.contains(point)) { return true }
  }

  false
}

// Clicks on the spot, or else first on the street above or below it, and keeps inside the memory.
fn walks_there(picture: Picture, spot: Spot, village: Village, seconds: F64) -> Bool {
  from = picture.viewpoint.spot
  [from, vec2(spot.x, from.y)].any(corner => {
    var walker = Walker { pose: picture.viewpoint }
    for goal in [corner, spot] {
      walker.goal = goal
      while walker.goal is not none {
        walker.advance([], seconds, village, level_below(picture.street), memory: from)
      }
    }

    (walker.pose.spot - spot).length() < 0.01
  })
}

// This goes by README.md's rule for where a keepsake lies, and shares none of the checks that chose
// the places.
pub fn expect_well_hidden(world: World) {
  for id, spot in world.keepsakes {
    picture = world.pictures[id]
    expect 8.0 <= (spot - picture.viewpoint.spot).length() <= 30.0
    expect world.keepsakes.count(other => (other - spot).length() <= 6.0) == 1
    expect not world.whole.structures.any(structure => structure.stands_on(spot))
    expect (spot.x - lane_x(spot.y)).abs() > 2.5
    for street in 0..=last_street { expect (spot.y - road_y(street)).abs() > 2.5 }
    expect has_a_wall_near(spot, world.ruins)
    expect ground_height(spot) * 1000.0 > F64(level_below(picture.street))
    var progress = Progress(List.filled_by(12, it => it))
    expect progress.dig(world, spot) == :keepsake(id)
    for seconds in [0.1, 1.0 / 60.0] {
      expect walks_there(picture, spot, world.whole, seconds)
      expect walks_there(picture, spot, world.ruins, seconds)
    }
  }
}

test "each keepsake is by a wall, off the roads, and can be walked to both then and now" {
  set_time_limit(120s)
  expect_well_hidden(World(u32(each(1..=8))))
}

// From this viewpoint only a handful of places can be walked to in a straight line.
test "a viewpoint that's hemmed in still has plenty of places, and each can be walked to" {
  set_time_limit(120s)
  world = World(837)
  picture = world.pictures[0]
  var rng = random.new(1)
  places = spots_by_walls(picture.viewpoint.spot, world.ruins, edit rng)
    .filter(spot => is_hiding_place(spot, picture, world.whole, world.ruins))
  expect places.size > 20
  for spot in places {
    expect walks_there(picture, spot, world.whole, 0.1)
      and walks_there(picture, spot, world.ruins, 0.1)
  }
}

// A save holds only the village's number, so a change here moves what people are looking for.
test "the first village's keepsakes stay where they are" {
  expect World(1).keepsakes.map(spot => spot.x.to_fixed(1)).join(" ")
    == "3.6 -15.3 -27.6 -9.7 12.6 2.5 -0.7 6.6 15.4 -4.1 -26.9 21.2"
}
