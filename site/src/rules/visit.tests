import vectors { vec2 }
import ../village/story { occasions }
import ../village/valley { road_y }
import ../village/village { lane_x }

test "someone who's out of bounds steps onto the lane, but not where it's still draining" {
  astray = Pose { spot: vec2(900.0, 287.0), heading: 0.0 }
  var draining = Visit(1, [], astray), drained = Visit(1, [0], astray)
  draining.catch_up(1, [0])
  draining.step_clear(Village {})
  drained.step_clear(Village {})
  expect draining.walker.pose == arrival(0) and drained.walker.pose == arrival(1)
}

test "an earlier village's save is ignored, and a later one's begins at high water" {
  var visit = Visit(5, [0, 1])
  visit.catch_up(4, [2])
  expect visit == Visit(5, [0, 1])
  visit.catch_up(6, [1])
  expect visit.village == 6 and visit.progress.found_ids() == [1]
  expect visit.progress.level() == 17_610 and visit.walker.pose == arrival(0)
}

// Matches a picture, having found those before it, and then heads for each spot in turn.
fn after_a_walk_in_memory(world: World, id: PictureId, route: [Spot]) -> Visit {
  var visit = Visit(1, List.filled_by(id, it => it), world.pictures[id].viewpoint)
  expect visit.try_match(world, id)
  for goal in route {
    visit.head_for(goal)
    while visit.walker.goal is not none { visit.walk_in_memory([], 1.0 / 60.0, world, id) }
  }

  visit
}

test "the first memory ends at today's shore, before the road of Well Lane" {
  world = World(1)
  var visit = after_a_walk_in_memory(world, 0, [305.0, road_y(1)].map(y => vec2(lane_x(y), y)))
  spot = visit.walker.pose.spot
  expect spot.y > road_y(1) + 2.2 and not is_dry(spot - vec2(0.0, 0.1), 17_610)
  expect visit.progress.level() == 17_610
  visit.leave_memory(world.pictures[0])
  expect visit.walker.pose == world.pictures[0].viewpoint
}

test "a memory ends 35 m from its viewpoint" {
  world = World(1)
  from = world.pictures[0].viewpoint.spot
  visit = after_a_walk_in_memory(world, 0, [from + vec2(50.0, 0.0)])
  expect 34.9 < (visit.walker.pose.spot - from).length() <= 35.0
}

test "in its memory, the school's door stops the player" {
  world = World(1)
  school = world.whole.subject_of(occasions[3]).axes
  through_the_gate = [0.0, 5.0].map(down => vec2(school.origin.x, road_y(2) - down))
  visit =
    after_a_walk_in_memory(world, 3, through_the_gate + [school.spot(0.0, 4.0), school.origin])

  // The school's front is 2.9 m from its middle.
  expect (school.local(visit.walker.pose.spot) - vec2(0.0, 3.2)).length() < 0.1
}

test "the tin goes back to a found picture, or to the street of one to find, and nowhere else" {
  world = World(1)
  var visit = Visit(1, [0, 1, 2, 3], dug: [2])
  before = copy visit
  expect visit.travel(world, 6) is none and visit == before

  visit.head_for(vec2(0.0, 220.0))
  expect visit.travel(world, 1) == :back
  expect visit.walker == Walker { pose: world.pictures[1].viewpoint }

  // Smithy Fold's road is at y = 239, where the lane is at its straightest.
  expect visit.travel(world, 4) == :to_its_street
  expect (visit.walker.pose.spot - vec2(-7.0, 239.0)).length() < 0.01
  expect visit.walker.pose.heading.to_degrees().is_near(-90.0, 3.0)
  expect visit.progress == before.progress
}

// The school is in street 2, and the smithy in street 3. Each street takes 1,440 mm.
test "the tin goes no farther down than the water has, to the millimeter" {
  world = World(1)
  var visit = Visit(1, [])
  visit.catch_up(1, [0, 1, 2, 3])
  for (fall, street) in [(0, 0), (1439, 0), (1, 1), (1439, 1), (1, 2), (1440, 3), (1440, 3)] {
    visit.recede(u16(fall))
    before = copy visit.progress
    expect (visit.travel(world, 3) == :back) == (street >= 2)
    expect visit.travel(world, 4) == :to_its_street
    expect visit.walker.pose.spot.y == 311.0 - 24.0 * F64(street) and visit.progress == before
  }
}

test "the tin doesn't go back to a drowned picture that an edited save calls found" {
  var visit = Visit(1, [11])
  expect visit.travel(World(1), 11) is none and visit == Visit(1, [11])
}

// Each trip is taken with the water as high as it can be. The player then walks along the road to
// the lane or from it, in the ruins, and in the memory too.
pub fn expect_a_way_from_every_trip(world: World) {
  for id in 0..picture_count {
    picture = world.pictures[id]
    road = road_y(picture.street)
    (on_the_lane, by_the_viewpoint) =
      (vec2(lane_x(road), road), vec2(picture.viewpoint.spot.x, road))
    var visit = Visit(1, [])
    visit.catch_up(1, List.filled_by(id, it => it))
    for street in 0..picture.street {
      expect visit.travel(world, id) == :to_its_street and visit.street() == street
      expect_to_walk(visit, [visit.walker.pose.spot - vec2(0.0, 3.0)], world.ruins)
      visit.recede(1440)
    }

    expect visit.travel(world, id) == :to_its_street and visit.street() == picture.street
    expect_to_walk(
      visit,
      [on_the_lane - vec2(0.0, 3.0), on_the_lane, by_the_viewpoint],
      world.ruins,
    )

    visit.catch_up(1, [id])
    expect visit.travel(world, id) == :back and visit.street() == picture.street
    expect_to_walk(visit, [by_the_viewpoint, on_the_lane], world.ruins)
    expect_to_walk(visit, [by_the_viewpoint, on_the_lane], world.whole)
  }
}

fn expect_to_walk(take visit: Visit, route: [Spot], among: Village) {
  expect has_room(visit.walker.pose.spot, among)
  for goal in route {
    visit.head_for(goal)
    while visit.walker.goal is not none { visit.walk([], 0.1, among) }
    expect (visit.walker.pose.spot - goal).length() < 0.01
  }
}

test "wherever the tin takes the player, they have room to stand, and can walk away" {
  set_time_limit(120s)
  expect_a_way_from_every_trip(World(u32(each(1..=6))))
}
