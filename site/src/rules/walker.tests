import vectors { vec2 }

const start = Walker { pose: Pose { spot: vec2(0.0, 100.0), heading: 0.0 } }

fn after(walker: Walker, moves: [Move], frames: Int) -> Walker {
  var moved = walker
  for _ in 0..frames { moved.advance(moves, 1.0 / 60.0, Village {}, 0) }
  moved
}

test "a tap is finer than a match needs, and a long press covers ground" {
  expect 0.0 < after(start, [:turn_left], 6).pose.heading < 0.03
  expect 0.0 < after(start, [:forward], 6).pose.spot.x < 0.1
  expect after(start, [:right], 180).pose.spot.y < 90.0
}

test "opposite moves cancel" {
  expect after(start, [:left, :right, :turn_left, :turn_right], 30) == start
}

test "the player walks to a goal and stops there, unless a key takes over" {
  sent = Walker { ..start, goal: vec2(3.0, 104.0) }
  arrived = after(sent, [], 300)
  expect (arrived.pose.spot - vec2(3.0, 104.0)).length() < 0.01 and arrived.goal is none
  expect after(sent, [:back], 1).goal is none
}
