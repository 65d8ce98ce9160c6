import vectors { vec2 }
import ../village/valley { road_width, road_y }

test "each level uncovers one street and its houses, and leaves the next road under water" {
  street = each(0..=last_street)
  level = level_below(street)
  for x in -46..=46 {
    expect is_dry(vec2(F64(x), road_y(street) - 15.0), level)
    if street < last_street {
      expect not is_dry(vec2(F64(x), road_y(street + 1) + road_width / 2.0), level)
    }
  }
}

test "the water falls to a street and stops, and won't go back to a higher one" {
  var water = Water(0)
  water.fall(1, 1000)
  expect water.level == 16_610
  water.fall(1, 1000)
  expect water.level == 16_170
  water.fall(0, 1000)
  expect water.level == 16_170
}
