import vectors { vec3 }

test "every design can be built, and none of its slabs is upside down" {
  for kind in Kind.all {
    structure = Structure(kind, vec2(5.0, 100.0), 0.05, 0)
    expect structure.walls.size == if kind.form == :single_wall { 1 } else { 4 }
    for slab in structure.walls.flat_map(wall => wall.slabs) {
      expect slab.bottom.left < slab.top.left and slab.bottom.right < slab.top.right
    }
  }
}

test "every wall's outer face is on the outside" {
  house = Structure(:house, vec2(0.0, 100.0), 0.3, 0)
  for wall in house.walls {
    expect not house.stands_on(wall.on_face(0.0, 0.0).xy(), margin: -0.01)
    expect house.stands_on(wall.on_face(0.0, 0.0).xy(), margin: 0.01)
  }
}

test "a roof blocks the view until it's gone" {
  cottage = Structure(:cottage, vec2(0.0, 100.0), 0.0, 0)
  loft = vec3(0.0, 100.0, cottage.floor + 4.5)
  expect cottage.contains(loft) and not cottage.contains(loft + vec3(0.0, 2.0, 0.0))
  expect not Structure { ..cottage, is_ruined: true }.contains(loft)
}
