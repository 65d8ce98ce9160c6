import vectors { vec2 }
import ../village/feature { Feature }
import ../village/wall { turns_at }
import ./advice { Manner, expect_to_be_led_from_anywhere, play_to_the_end }
import ./camera { Pose }
import ./hiding { expect_well_hidden }
import ./visit { expect_a_way_from_every_trip }
import ./water { level_below, meters }

fn is_corner(feature: Feature, village: Village) -> Bool {
  village.structures.any(structure => structure.walls.any(wall => turns_at(wall, feature.at)))
}

fn expect_sound_marks(world: World) {
  for picture in world.pictures {
    eye = picture.viewpoint.eye()
    for mark in picture.marks {
      expect is_corner(mark.feature, world.whole)
      expect is_corner(mark.feature, world.ruins)
      expect mark.feature.at.z > meters(level_below(picture.street))
      expect mark.feature.is_seen_from(eye, world.whole)
      expect mark.feature.is_seen_from(eye, world.ruins)
    }
  }
}

fn expect_no_distant_match(world: World) {
  for picture in world.pictures {
    truth = picture.viewpoint
    first = picture.marks[0].feature.at.xy()
    aside = Pose.facing(truth.spot, first).turn_to(truth)
    for cell in 0..61 * 61 {
      offset = vec2(F64(cell % 61 - 30), F64(cell / 61 - 30)) / 3.0
      if offset.length() < 2.0 { continue }

      // With any other heading, the first feature is too far from its mark.
      aimed = Pose.facing(truth.spot + offset, first)
      for nudge in -6..=6 {
        expect not picture.is_matched(Pose {
          ..aimed,
          heading: aimed.heading + aside + 0.004 * F64(nudge),
        })
      }
    }
  }
}

test "every marked feature is a corner, above the water, and in sight both then and now" {
  set_time_limit(120s)
  expect_sound_marks(World(u32(each(1..=10))))
}

test "the villages that once had a mark on a straight edge no longer do" {
  set_time_limit(120s)
  expect_sound_marks(World(each<u32>(1, 16, 101, 130, 136)))
}

test "no picture is matched from 2 m to 10 m away, whichever way the player looks" {
  set_time_limit(120s)
  expect_no_distant_match(World(u32(each(1..=3))))
}

test "any village can be built, has sound pictures and keepsakes, and can be played to the end" (
  number: u32,
  manner: Manner,
) {
  set_time_limit(10m)
  world = World(number)
  expect_sound_marks(world)
  expect_no_distant_match(world)
  expect_well_hidden(world)
  expect_a_way_from_every_trip(world)
  play_to_the_end(world, manner, true)
  expect_to_be_led_from_anywhere(world, number, 3)
}

// At this rate, the chance that all of a village's 1,000 attempts fail is under 1 in 10^45.
test "at least one attempt at a village in ten succeeds" {
  set_time_limit(120s)
  var rng = random.new(1), built = 0
  for _ in 0..100 {
    if try_world(edit rng) is not none { built += 1 }
  }

  expect built >= 10
}

// A save holds only the village's number, so a change here moves people's viewpoints.
test "the first village's viewpoints stay where they are" {
  expect World(1).pictures.map(picture => picture.viewpoint.spot.x.to_fixed(1)).join(" ")
    == "-17.6 10.5 -27.7 8.6 4.0 12.5 -26.4 -10.8 40.5 17.1 -1.2 6.1"
}

test "a number always gives the same world, and another number gives another" {
  set_time_limit(120s)
  expect World(1).pictures == World(1).pictures
  expect World(1).keepsakes == World(1).keepsakes
  expect World(1).pictures != World(2).pictures
}

// Adds up where every slab, stone, figure, viewpoint and ring is, so that moving any of them shows.
fn fingerprint(world: World) -> Text {
  var total = 0.0
  for village in [copy world.whole, copy world.ruins] {
    total += village.figures.sum(figure => figure.spot.x + figure.spot.y)
    for structure in village.structures {
      total += structure.silt_depth + structure.rubble.sum(block => block.axes.origin.x)
      for wall in structure.walls {
        total += wall.axes.origin.x + wall.slabs.sum(slab => slab.top.left)
      }
    }
  }

  for picture in world.pictures {
    Pose { spot, heading } = picture.viewpoint
    total += spot.x + spot.y + heading + F64(picture.marks.sum(mark => mark.place.x + mark.place.y))
  }

  total.to_fixed(3)
}

test "villages have the ruins, photographs and viewpoints that they had before keepsakes" {
  set_time_limit(120s)
  numbers: List<u32> = [1, 2, 3, 7, 100, 4_294_967_295]
  expect numbers.map(number => fingerprint(World(number)))
    == ["149758.908", "147004.525", "143316.638", "148781.804", "149120.830", "150009.791"]
}
