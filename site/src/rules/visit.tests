import vectors { vec2 }
import ../village/story { occasions }
import ../village/valley { road_y }
import ../village/village { lane_x }

test "someone who's out of bounds steps onto the lane, but not where it's still draining" {
  astray = Pose { spot: vec2(900.0, 287.0), heading: 0.0 }
  var draining = Visit(1, [], astray), drained = Visit(1, [0], astray)
  draining.catch_up(1, [0])
  draining.step_clear(Village {})
  drained.step_clear(Village {})
  expect draining.walker.pose == arrival(0) and drained.walker.pose == arrival(1)
}

test "an earlier village's save is ignored, and a later one's begins at high water" {
  var visit = Visit(5, [0, 1])
  visit.catch_up(4, [2])
  expect visit == Visit(5, [0, 1])
  visit.catch_up(6, [1])
  expect visit.village == 6 and visit.progress.found_ids() == [1]
  expect visit.progress.level() == 17_610 and visit.walker.pose == arrival(0)
}

// Matches a picture, having found those before it, and then heads for each spot in turn.
fn after_a_walk_in_memory(world: World, id: PictureId, route: [Spot]) -> Visit {
  var visit = Visit(1, List.filled_by(id, it => it), world.pictures[id].viewpoint)
  expect visit.try_match(world, id)
  for goal in route {
    visit.head_for(goal)
    while visit.walker.goal is not none { visit.walk_in_memory([], 1.0 / 60.0, world, id) }
  }

  visit
}

test "the first memory ends at today's shore, before the road of Well Lane" {
  world = World(1)
  var visit = after_a_walk_in_memory(world, 0, [305.0, road_y(1)].map(y => vec2(lane_x(y), y)))
  spot = visit.walker.pose.spot
  expect spot.y > road_y(1) + 2.2 and not is_dry(spot - vec2(0.0, 0.1), 17_610)
  expect visit.progress.level() == 17_610
  visit.leave_memory(world.pictures[0])
  expect visit.walker.pose == world.pictures[0].viewpoint
}

test "a memory ends 35 m from its viewpoint" {
  world = World(1)
  from = world.pictures[0].viewpoint.spot
  visit = after_a_walk_in_memory(world, 0, [from + vec2(50.0, 0.0)])
  expect 34.9 < (visit.walker.pose.spot - from).length() <= 35.0
}

test "in its memory, the school's door stops the player" {
  world = World(1)
  school = world.whole.subject_of(occasions[3]).axes
  through_the_gate = [0.0, 5.0].map(down => vec2(school.origin.x, road_y(2) - down))
  visit =
    after_a_walk_in_memory(world, 3, through_the_gate + [school.spot(0.0, 4.0), school.origin])

  // The school's front is 2.9 m from its middle.
  expect (school.local(visit.walker.pose.spot) - vec2(0.0, 3.2)).length() < 0.1
}
