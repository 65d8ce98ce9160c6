test "a picture is found once, from its own spot, and then the water falls by one street" {
  world = World(1)
  (first, second) = (world.pictures[0].viewpoint, world.pictures[1].viewpoint)
  var progress = Progress([])
  expect not progress.try_match(world, 1, first)
  expect progress.try_match(world, 1, second)
  expect not progress.try_match(world, 1, second)
  expect progress.found_count() == 1 and progress.next_picture(world) == 0

  expect progress.level() == 17_610
  progress.recede(60_000)
  expect progress.level() == 16_170
}

test "a picture isn't found until its street has been earned, and the water has left it" {
  world = World(1)
  (first, well) = (world.pictures[0].viewpoint, world.pictures[2].viewpoint)
  var progress = Progress([])
  expect not progress.try_match(world, 2, well)
  expect progress.try_match(world, 0, first)
  progress.recede(1439)
  expect not progress.try_match(world, 2, well)
  progress.recede(1)
  expect progress.try_match(world, 2, well)
  expect progress.found_ids() == [0, 2]
}

test "saved progress may list a picture twice" {
  progress = Progress([1, 0, 1])
  expect progress.found_count() == 2 and progress.level() == 14_730
}
