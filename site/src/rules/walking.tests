// The cottage's front is at y = 102.5, with its doorway at x = 0.
fn walk_downhill(x: F64, is_ruined: Bool, level: Int = 0, drift: F64 = 0.0) -> Spot {
  cottage = Structure { ..Structure(:cottage, vec2(0.0, 100.0), 0.0, 0), is_ruined }
  village = Village { structures: [cottage] }
  var spot = vec2(x, 105.0)
  for _ in 0..100 { spot = walk(spot, vec2(drift, -0.1), village, level) }
  spot
}

test "a ruin's doorway lets the player through, but its window doesn't, and nor does a shut door" {
  expect walk_downhill(0.0, true).y.is_near(95.0, 0.01)
  expect walk_downhill(2.2, true).y.is_near(102.8, 0.01)
  expect walk_downhill(0.0, false).y.is_near(102.8, 0.01)
}

test "the player slides along a wall" {
  expect (walk_downhill(1.0, true, drift: 0.02) - vec2(3.0, 102.8)).length() < 0.01
}

test "the player stops at the water's edge" {
  expect walk_downhill(0.0, true, level: 6243).y.is_near(104.1, 0.01)
}
