import vectors { vec2, vec3 }

// The ground is 6 m high at this wall's middle.
fn sample(opening: Opening) -> Wall {
  axes = Axes(vec2(0.0, 100.0), 0.0)
  outline: List<Edge> = [Edge.level(-3.0, 3.0, 3.0)]
  Wall { axes, thickness: 0.5, floor: 6.0, outline, openings: [opening] }.built()
}

const window = Opening { filling: :window, span: Span(-1.0, 1.0), sill: 1.0, head: 2.0 }

test "there's stone all round a window, and none in it" {
  wall = sample(window)
  expect wall.slabs.size == 4
  expect [6.5, 7.5, 8.5, 9.5].map(z => wall.covers(0.0, z)) == [true, false, true, false]
  expect wall.contains(vec3(2.0, 100.2, 7.5)) and not wall.contains(vec3(2.0, 100.3, 7.5))
}

test "an arch is highest in the middle" {
  wall = sample(Opening { ..window, rise: 0.6 })
  expect not wall.covers(0.0, 8.5) and wall.covers(0.9, 8.5)
}

test "a window's corner is a corner of the stone, and the middle of its lintel isn't" {
  wall = sample(window)
  expect wall.has_corner(vec3(1.0, 99.75, 8.0))
  expect not wall.has_corner(vec3(0.0, 99.75, 8.0))
}
