import vectors { vec2 }

test "a contour lies on the ground" {
  height = each(0.3, 9.0, 60.0)
  expect contour(height).all(point => ground_height(point.xy()).is_near(height, 0.001))
}

test "a street takes in its road and the houses below it" {
  street = each(0..=last_street)
  expect street_at(vec2(0.0, road_y(street) + 3.0)) == street
  expect street_at(vec2(0.0, road_y(street) - 15.0)) == street
}

expect street_names.size == last_street + 1
