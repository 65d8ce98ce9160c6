// Where the player can go.
import vectors { vec2 }
import ../geometry { Spot }
import ../village/structure { Structure }
import ../village/valley { breadth, extent, ground_height }
import ../village/village { Village }
import ../village/wall { Wall }
import ./water { is_dry }

pub const body_radius = 0.28

// The player steps over anything lower than this, and ducks under anything higher than that.
const waist_height = 0.88
const ducked_height = 1.5

// A memory reaches this far from its viewpoint.
pub const memory_reach = 35.0

// `memory` is the viewpoint of the memory that the player is in, if they're in one.
pub fn is_in_reach(spot: Spot, memory: Spot?) -> Bool {
  viewpoint = memory else return true
  (spot - viewpoint).length() <= memory_reach
}

// Takes a step, which has to be shorter than a wall is thick. If the way is blocked, it slides
// along whatever is blocking it.
pub fn walk(from: Spot, step: Spot, village: Village, level: Int, memory: Spot? = none) -> Spot {
  claim if is_dry(from, level) { is_dry(result, level) }
  claim if has_room(from, village) { has_room(result, village) }
  claim if is_in_reach(from, memory) { is_in_reach(result, memory) }
  claim if is_dry(from + step, level)
      and has_room(from + step, village)
      and is_in_reach(from + step, memory) {
    identical(result, from + step)
  }

  for way in [step, vec2(step.x, 0.0), vec2(0.0, step.y)] {
    to = from + way
    if is_dry(to, level) and has_room(to, village) and is_in_reach(to, memory) { return to }
  }

  from
}

pub fn is_in_bounds(spot: Spot) -> Bool { breadth.has(spot.x) and extent.has(spot.y) }

pub fn has_room(spot: Spot, village: Village) -> Bool {
  is_in_bounds(spot) and not village.structures.any(structure => structure_blocks(structure, spot))
}

fn structure_blocks(structure: Structure, spot: Spot) -> Bool {
  if not structure.stands_on(spot, margin: body_radius) { return false }
  structure.is_shut() or structure.walls.any(wall => wall_blocks(wall, spot))
}

fn wall_blocks(wall: Wall, spot: Spot) -> Bool {
  local = wall.axes.local(spot)
  if local.y.abs() > wall.thickness / 2.0 + body_radius { return false }
  ground = ground_height(spot)
  wall.slabs.any(slab => {
    is_in_the_way =
      slab.top.highest() > ground + waist_height and slab.bottom.lowest() < ground + ducked_height
    is_in_the_way and slab.span().gap(local.x) < body_radius
  })
}
