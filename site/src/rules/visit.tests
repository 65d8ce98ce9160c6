import vectors { vec2 }

test "someone who's out of bounds steps onto the lane, but not where it's still draining" {
  astray = Pose { spot: vec2(900.0, 287.0), heading: 0.0 }
  var draining = Visit(1, [], astray), drained = Visit(1, [0], astray)
  draining.catch_up(1, [0])
  draining.step_clear(Village {})
  drained.step_clear(Village {})
  expect draining.walker.pose == arrival(0) and drained.walker.pose == arrival(1)
}

test "an earlier village's save is ignored, and a later one's begins at high water" {
  var visit = Visit(5, [0, 1])
  visit.catch_up(4, [2])
  expect visit == Visit(5, [0, 1])
  visit.catch_up(6, [1])
  expect visit.village == 6 and visit.progress.found_ids() == [1]
  expect visit.progress.level() == 17_610 and visit.walker.pose == arrival(0)
}
