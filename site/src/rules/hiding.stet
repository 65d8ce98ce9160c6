// Where the keepsakes lie. Each is in one place, both in the past and in the ruins.
import random { Rng }
import ../geometry { Axes, Spot, mix }
import ../village/structure { Structure }
import ../village/village { Village, is_on_road }
import ../village/wall { Slab, Wall }
import ./picture { Picture }
import ./walking { has_room }
import ./water { is_dry, level_below }

const nearest_to_viewpoint = 8.0
const farthest_from_viewpoint = 30.0
const farthest_from_wall = 3.0
const lowest_wall = 1.0
const spacing = 6.0

// A keepsake is this clear of roads, buildings and whatever else stands about.
const clearance = 0.6

// Returns a place for each picture's keepsake, or none if the first ones left no room for another.
pub fn hide_keepsakes(
  pictures: [Picture],
  whole: Village,
  ruins: Village,
  edit rng: Rng,
) -> List<Spot>? {
  claim if result is some(places) {
    places.size == pictures.size
      and (every id in 0..places.size { is_hiding_place(places[id], pictures[id], whole, ruins) })
      and every later in 0..places.size {
        every earlier in 0..later { are_apart(places[earlier], places[later]) }
      }
  }

  var places = List<Spot>()
  for picture in pictures {
    (from, level) = (picture.viewpoint.spot, level_below(picture.street))
    spots = spots_by_walls(from, ruins, edit rng)
      .filter(spot => places.all(other => are_apart(other, spot)))

    // A straight way is preferred, though a few viewpoints are hemmed in. Gran doesn't need one,
    // since she leads round corners, but saved games do. A save holds only the village's number, so
    // any change to this choice can move the keepsakes that people are looking for.
    best = spots.first_where(
      spot => is_hiding_place(spot, picture, whole, ruins)
        and has_clear_way(from, spot, whole, level)
    )
    place = best else try spots.first_where(spot => is_hiding_place(spot, picture, whole, ruins))
    places.push(place)
  }

  places
}

// A spot on each side of every stone nearby, in no order. These are only proposals,
// and `is_hiding_place` decides.
fn spots_by_walls(viewpoint: Spot, ruins: Village, edit rng: Rng) -> List<Spot> {
  var spots = List<Spot>()
  for structure in ruins.structures {
    reach = farthest_from_viewpoint + structure.radius()
    if (structure.axes.origin - viewpoint).length() > reach { continue }
    for wall in structure.walls {
      for slab in wall.slabs {
        for side in [-1.0, 1.0] {
          out = wall.thickness / 2.0 + mix(0.9, 2.0, rng.float())
          spots.push(wall.axes.spot(slab.span().middle(), side * out))
        }
      }
    }
  }

  rng.shuffle(edit spots)
  spots
}

pub fn are_apart(first: Spot, second: Spot) -> Bool { (first - second).length() > spacing }

pub fn is_hiding_place(spot: Spot, picture: Picture, whole: Village, ruins: Village) -> Bool {
  (from, level) = (picture.viewpoint.spot, level_below(picture.street))
  nearest_to_viewpoint <= (spot - from).length() <= farthest_from_viewpoint
    and is_dry(spot, level)
    and is_in_the_open(spot, whole)
    and is_in_the_open(spot, ruins)
    and ruins.structures.any(structure => is_by_a_high_wall(spot, structure))
    and can_walk_to(from, spot, whole, level)
    and can_walk_to(from, spot, ruins, level)
}

fn is_in_the_open(spot: Spot, village: Village) -> Bool {
  not is_on_road(spot, margin: clearance)
    and has_room(spot, village)
    and village.figures.all(it => (it.spot - spot).length() > it.look.width / 2.0 + clearance)
    and village.structures.all(
      structure => not structure.stands_on(spot, margin: clearance)
        and structure.rubble.all(block => (block.axes.origin - spot).length() > clearance)
    )
}

fn is_by_a_high_wall(spot: Spot, structure: Structure) -> Bool {
  structure.stands_on(spot, margin: farthest_from_wall) and structure.walls.any(wall => {
    local = wall.axes.local(spot)
    wall.slabs.any(
      slab => slab.span().gap(local.x).hypot(local.y) <= farthest_from_wall
        and height_of(slab, wall) >= lowest_wall + structure.silt_depth
    )
  })
}

// How high the stone stands. What's over a doorway isn't standing on the ground.
fn height_of(slab: Slab, wall: Wall) -> F64 {
  ground = wall.ground_at(slab.span().middle())
  if slab.bottom.lowest() > ground + 0.1 { 0.0 } else { slab.top.lowest() - ground }
}

// The way is either straight, or along the street and then up or down the hill. Neither strays
// farther from the viewpoint than the keepsake is, so both are inside its memory.
fn can_walk_to(from: Spot, to: Spot, village: Village, level: Int) -> Bool {
  corner = Spot { x: to.x, y: from.y }
  has_clear_way(from, to, village, level)
    or (has_clear_way(corner, to, village, level) and has_clear_way(from, corner, village, level))
}

// Whether someone could walk straight there, with room to spare.
fn has_clear_way(from: Spot, to: Spot, village: Village, level: Int) -> Bool {
  way = Axes { origin: from, along: (to - from).normalize_or_zero() }
  steps = ((to - from).length() / 0.2).ceil().to_int_clamped(0, 1000)
  for step in 0..=steps {
    for aside in [-0.25, 0.25] {
      spot = way.spot(F64(step) * 0.2, aside)
      if not (is_dry(spot, level) and has_room(spot, village)) { return false }
    }
  }

  true
}
