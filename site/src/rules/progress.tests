test "a picture is found once, from its own spot, and then the water falls by one street" {
  world = World(1)
  (first, second) = (world.pictures[0].viewpoint, world.pictures[1].viewpoint)
  var progress = Progress([])
  expect not progress.try_match(world, 1, first)
  expect progress.try_match(world, 1, second)
  expect not progress.try_match(world, 1, second)
  expect progress.found_count() == 1 and progress.next_picture(world) == 0

  expect progress.level() == 17_610
  progress.recede(60_000)
  expect progress.level() == 16_170
}

test "a picture isn't found until its street has been earned, and the water has left it" {
  world = World(1)
  (first, well) = (world.pictures[0].viewpoint, world.pictures[2].viewpoint)
  var progress = Progress([])
  expect not progress.try_match(world, 2, well)
  expect progress.try_match(world, 0, first)
  progress.recede(1439)
  expect not progress.try_match(world, 2, well)
  progress.recede(1)
  expect progress.try_match(world, 2, well)
  expect progress.found_ids() == [0, 2]
}

test "saved progress may list a picture twice" {
  progress = Progress([1, 0, 1])
  expect progress.found_count() == 2 and progress.level() == 14_730
}

// A spot that's this far from the school's keepsake, on the way to its viewpoint.
fn short_of_the_inkwell(world: World, distance: F64) -> Spot {
  spot = world.keepsakes[3]
  spot + (world.pictures[3].viewpoint.spot - spot).normalize_or_zero() * distance
}

test "a dig is close within 3 m, and brings a keepsake up within 1 m, just once" {
  world = World(1)
  var progress = Progress([0, 1, 2, 3])
  for (distance, wanted) in [
    (3.1, Dig.silt),
    (2.9, :close),
    (1.1, :close),
    (0.9, :keepsake(3)),
    (0.9, :silt),
  ] {
    expect progress.dig(world, short_of_the_inkwell(world, distance)) == wanted
  }

  progress.recede(60_000)
  expect progress.dug_ids() == [3] and progress.level() == 11_850
}

test "there's only silt over the keepsake of a picture that isn't found" {
  world = World(1)
  var progress = Progress([0, 1, 2])
  expect progress.dig(world, short_of_the_inkwell(world, each(0.0, 2.0))) == :silt
  expect progress == Progress([0, 1, 2])
}
