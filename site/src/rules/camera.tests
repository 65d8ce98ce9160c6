// The ground here is 6 m high, so the eye is at 7.6 m.
const looking_uphill = Pose { spot: vec2(0.0, 100.0), heading: pi / 2.0 }

expect looking_uphill.place_of(vec3(0.0, 110.0, 7.6)) == Place { x: 450, y: 350 }
expect looking_uphill.place_of(vec3(2.0, 110.0, 8.6)) == Place { x: 610, y: 270 }
expect looking_uphill.place_of(vec3(2.0, 120.0, 8.6)) == Place { x: 530, y: 310 }
expect looking_uphill.place_of(vec3(0.0, 90.0, 7.6)) is none

test "a turn goes the short way round" {
  wound_up = Pose { ..looking_uphill, heading: pi / 2.0 + 3.0 * tau - 0.25 }
  expect looking_uphill.turn_to(wound_up).is_near(-0.25, 0.000001)
}

test "the frame takes in its edges, and nothing beyond them" {
  expect Place { x: 0, y: 0 }.is_in_frame() and Place { x: 900, y: 600 }.is_in_frame()
  outside = each(
    Place { x: -1, y: 0 },
    Place { x: 0, y: -1 },
    Place { x: 901, y: 0 },
    Place { x: 0, y: 601 },
  )
  expect not outside.is_in_frame()
}
