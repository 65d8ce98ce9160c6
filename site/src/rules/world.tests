import vectors { vec2 }
import ../village/feature { Feature }
import ../village/wall { turns_at }
import ./camera { Pose }
import ./water { level_below, meters }

fn is_corner(feature: Feature, village: Village) -> Bool {
  village.structures.any(structure => structure.walls.any(wall => turns_at(wall, feature.at)))
}

// Each of these villages once had a mark on a straight edge.
test "every mark is on a true corner, both then and now" {
  world = World(each<u32>(1, 16, 101, 130, 136))
  for mark in world.pictures.flat_map(picture => picture.marks) {
    expect is_corner(mark.feature, world.whole)
    expect is_corner(mark.feature, world.ruins)
  }
}

test "every marked feature is above the water, and in sight both then and now" {
  set_time_limit(120s)
  world = World(u32(each(1..=10)))
  for picture in world.pictures {
    eye = picture.viewpoint.eye()
    for mark in picture.marks {
      expect mark.feature.at.z > meters(level_below(picture.street))
      expect mark.feature.is_seen_from(eye, world.whole)
      expect mark.feature.is_seen_from(eye, world.ruins)
    }
  }
}

test "no picture is matched from 2 m to 10 m away, whichever way the player looks" {
  set_time_limit(120s)
  for picture in World(u32(each(1..=3))).pictures {
    truth = picture.viewpoint
    first = picture.marks[0].feature.at.xy()
    aside = Pose.facing(truth.spot, first).turn_to(truth)
    for cell in 0..61 * 61 {
      offset = vec2(F64(cell % 61 - 30), F64(cell / 61 - 30)) / 3.0
      if offset.length() < 2.0 { continue }

      // With any other heading, the first feature is too far from its mark.
      aimed = Pose.facing(truth.spot + offset, first)
      for nudge in -6..=6 {
        expect not picture.is_matched(Pose {
          ..aimed,
          heading: aimed.heading + aside + 0.004 * F64(nudge),
        })
      }
    }
  }
}

test "a number always gives the same world, and another number gives another" {
  set_time_limit(120s)
  expect World(1).pictures == World(1).pictures
  expect World(1).pictures != World(2).pictures
}
