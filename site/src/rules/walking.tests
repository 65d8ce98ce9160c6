import random
import ../village/designs { Kind }
import ../village/ruin { drown }

// The cottage's front is at y = 102.5, with its doorway at x = 0.
fn walk_downhill(x: F64, is_ruined: Bool, level: Int = 0, drift: F64 = 0.0) -> Spot {
  cottage = Structure { ..Structure(:cottage, vec2(0.0, 100.0), 0.0, 0), is_ruined }
  village = Village { structures: [cottage] }
  var spot = vec2(x, 105.0)
  for _ in 0..100 { spot = walk(spot, vec2(drift, -0.1), village, level) }
  spot
}

test "a ruin's doorway lets the player through, but its window doesn't, and nor does a shut door" {
  expect walk_downhill(0.0, true).y.is_near(95.0, 0.01)
  expect walk_downhill(2.2, true).y.is_near(102.8, 0.01)
  expect walk_downhill(0.0, false).y.is_near(102.8, 0.01)
}

test "the player slides along a wall" {
  expect (walk_downhill(1.0, true, drift: 0.02) - vec2(3.0, 102.8)).length() < 0.01
}

test "the player stops at the water's edge" {
  expect walk_downhill(0.0, true, level: 6243).y.is_near(104.1, 0.01)
}

// Searches a grid of steps for a way out of a structure's walls.
fn can_walk_out(start: Spot, structure: Structure) -> Bool {
  village = Village { structures: [structure] }
  var to_try: List<(Int, Int)> = [(0, 0)], tried = Set<(Int, Int)>()
  while to_try.pop() is some((x, y)) {
    spot = start + vec2(F64(x), F64(y)) * 0.2
    if tried.has((x, y)) or not has_room(spot, village) { continue }
    if not structure.stands_on(spot, margin: 0.5) { return true }
    tried.add((x, y))
    to_try.extend([(x + 1, y), (x - 1, y), (x, y + 1), (x, y - 1)])
  }

  false
}

test "wherever there's room to stand in a building, whole or ruined, there's a way out" {
  set_time_limit(120s)
  var rng = random.new(each(1..=6))
  whole = Village(edit rng)
  var traps = List<Kind>()
  for village in [copy whole, drown(whole, edit rng)] {
    for structure in village.structures {
      middle = structure.axes.origin
      if has_room(middle, village) and not can_walk_out(middle, structure) {
        traps.push(structure.kind)
      }
    }
  }

  expect traps == []
}
