import random

const start = Walker { pose: Pose { spot: vec2(0.0, 100.0), heading: 0.0 } }

fn after(walker: Walker, moves: [Move], frames: Int) -> Walker {
  var moved = walker
  for _ in 0..frames { moved.advance(moves, 1.0 / 60.0, Village {}, 0) }
  moved
}

test "a tap is finer than a match needs, and a long press covers ground" {
  expect 0.0 < after(start, [:turn_left], 6).pose.heading < 0.03
  expect 0.0 < after(start, [:forward], 6).pose.spot.x < 0.1
  expect after(start, [:right], 180).pose.spot.y < 90.0
}

test "opposite moves cancel" {
  expect after(start, [:left, :right, :turn_left, :turn_right], 30) == start
}

test "the player walks to a goal and stops there, unless a key takes over" {
  sent = Walker { ..start, goal: vec2(3.0, 104.0) }
  arrived = after(sent, [], 300)
  expect (arrived.pose.spot - vec2(3.0, 104.0)).length() < 0.01 and arrived.goal is none
  expect after(sent, [:back], 1).goal is none
}

// At this level the shore is at y = 100, give or take a meter, and it's highest near x = 17.
test "easing toward a viewpoint doesn't cut across an inlet" {
  far_side = Pose { spot: vec2(38.0, 100.0), heading: 1.0 }
  var walker = Walker { pose: Pose { spot: vec2(-4.0, 100.0), heading: 0.0 } }
  expect is_dry(walker.pose.spot, 6000) and is_dry(far_side.spot, 6000)
  walker.ease_toward(far_side, 0.5, 6000)
  expect walker.pose == Pose { spot: vec2(-4.0, 100.0), heading: 0.5 }
  walker.ease_toward(far_side, 0.5, 5000)
  expect walker.pose == Pose { spot: vec2(17.0, 100.0), heading: 0.75 }
}

test "the player arrives in the open, in the street that was asked for" (seed: u16) {
  set_time_limit(120s)
  var rng = random.new(seed)
  whole = Village(edit rng)
  for street in 0..=last_street {
    spot = arrival(street).spot
    expect has_room(spot, whole) and valley.street_at(spot) == street
  }
}
