import ../village/valley { on_ground }

const pose = Pose { spot: vec2(3.0, 100.0), heading: 2.0 }

test "the canvas shows a point just where the judge has it, in any window" {
  layout = Layout.of_window(each(390.0, 1280.0, 2560.0), 800.0)
  point = vec3(-4.0, 111.0, 9.5)
  place = pose.place_of(point) else panic("it's in front")
  expected = vec2(layout.left, layout.top) + vec2(F64(place.x), F64(place.y)) * layout.scale
  expect (Lens(pose, layout).project(point) - expected).length() < 1.0
}

test "a click finds the ground that was drawn there, and nothing in the sky" {
  lens = Lens(pose, frame_only)
  spot = vec2(-2.0, 106.0)
  found = lens.ground_under(lens.project(on_ground(spot))) else panic("it's on the ground")
  expect (found - spot).length() < 0.15
  expect lens.ground_under(vec2(450.0, 10.0)) is none
}
