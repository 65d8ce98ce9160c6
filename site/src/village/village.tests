import ./valley { breadth }

fn sample(seed: u16) -> Village {
  var rng = random.new(seed)
  Village(edit rng)
}

test "each picture's subject is built once, in its street" (seed: u16) {
  village = sample(seed)
  for occasion in occasions {
    in_street = village.structures.filter(it => street_at(it.axes.origin) == occasion.street)
    expect in_street.count(it => it.kind == occasion.subject) == 1
  }
}

test "nothing is built on a road, on the lane or out of bounds" (seed: u16) {
  for structure in sample(seed).structures.filter(it => it.kind != :bridge) {
    middle = structure.axes.origin
    expect breadth.widened(-structure.kind.length / 2.0).has(middle.x)
    expect not structure.stands_on(vec2(middle.x, road_y(street_at(middle))), margin: 2.2)
    expect not structure.stands_on(vec2(lane_x(middle.y), middle.y), margin: 2.2)
  }
}

test "the note on each picture names its street" {
  expect occasions.all(it => it.note.contains(valley.street_names[it.street]))
}
