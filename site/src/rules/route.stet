// The way round the buildings to one spot, from anywhere in the open.
import ../geometry { Axes, Span, Spot }
import ../village/designs { gateposts }
import ../village/structure { Structure }
import ../village/valley { breadth, extent, ground_height, slope }
import ../village/village { Village }
import ./walking { body_radius, memory_reach }
import ./water { meters }

// A route turns this far outside a corner, and has this much to spare between its turns.
const corner_room = 0.7
const spare_room = 0.3

// This is more than from one street's houses to the next one's.
const longest_link = 30.0

// Nobody faces exactly as they're told, so the first meters of a leg are clear for someone who's
// this many radians off.
pub const first_stretch = 3.0
const wobble = 0.05

// A keepsake may be right by the shore, so a leg needn't be clear to its very end.
pub const near_enough = 0.4

// The ground that a structure keeps the player from. A ruin is taken to be as solid as it once was.
data Obstacle { axes: Axes, length: Span, depth: Span }

fn Obstacle.new(structure: Structure) -> Obstacle {
  // The player steps over the rest of a garden wall.
  length = if structure.kind == :garden_wall { 2.0 * gateposts.to } else { structure.kind.length }
  Obstacle {
    axes: structure.axes,
    length: Span.around(0.0, length).widened(body_radius),
    depth: Span.around(0.0, structure.kind.depth).widened(body_radius),
  }
}

fn Obstacle.gap(self, spot: Spot) -> F64 {
  local = @axes.local(spot)
  @length.gap(local.x).hypot(@depth.gap(local.y))
}

fn Obstacle.corners(self) -> List<Spot> {
  (x, y) = (@length.to + corner_room, @depth.to + corner_room)
  [@axes.spot(-x, -y), @axes.spot(x, -y), @axes.spot(x, y), @axes.spot(-x, y)]
}

// How far along a ray it is to within `margin` of this, if the ray ever comes so near.
fn Obstacle.met_at(self, ray: Axes, margin: F64) -> F64? {
  from = @axes.local(ray.origin)
  along = try crossed(@length.widened(margin), from.x, ray.along.dot(@axes.along))
  across = try crossed(@depth.widened(margin), from.y, ray.along.dot(@axes.across()))
  (enters, leaves) = (max(0.0, max(along.from, across.from)), min(along.to, across.to))
  if enters < leaves { enters } else { none }
}

// The distances at which a coordinate that changes at this rate is within a span.
fn crossed(span: Span, start: F64, rate: F64) -> Span? {
  if rate == 0.0 {
    return if span.has(start) { Span(0.0, F64.max_value()) } else { none }
  }

  (first, second) = ((span.from - start) / rate, (span.to - start) / rate)
  Span(min(first, second), max(first, second))
}

// A place where the way may turn, and how far the goal is from there.
data Stop { spot: Spot, to_go: F64 }

pub type Route {
  pub readonly village: read Village,
  obstacles: List<Obstacle>,
  level: Int,
  memory: Spot?,
  stops: List<Stop> = [],
}

// Works outward from the goal, to the nearest corner that's left each time.
pub fn Route.new(goal: Spot, village: Village, level: Int, memory: Spot? = none) -> Route {
  var route = Route {
    village,
    obstacles: village.structures.map(it => Obstacle(it)),
    level,
    memory,
  }

  var left = route.obstacles
    .flat_map(obstacle => obstacle.corners())
    .filter(spot => route.is_open(spot, spare_room))
    .map(spot => Stop { spot, to_go: F64.max_value() })
  var stop = Stop { spot: goal, to_go: 0.0 }
  while stop.to_go < F64.max_value() {
    route.stops.push(stop)
    for edit corner in left {
      length = (stop.spot - corner.spot).length()
      if length < longest_link
          and stop.to_go + length < corner.to_go
          and route.is_clear(Axes.toward(corner.spot, stop.spot), length, margin: spare_room) {
        corner.to_go = stop.to_go + length
      }
    }

    left.sort_by(corner => -corner.to_go)
    stop = left.pop() else break
  }

  route
}

// Where to head for from here. It doesn't depend on which way the player faces, or turning to it
// could change it.
pub fn Route.next_stop(self, from: Spot) -> Spot? {
  best_first = @stops.sorted_by(stop => (stop.spot - from).length() + stop.to_go)
  best_first.first_where(stop => @is_easy_leg(from, stop.spot))?.spot
}

fn Route.is_easy_leg(self, from: Spot, to: Spot) -> Bool {
  (leg, length) = (Axes.toward(from, to), (to - from).length())
  @is_clear(leg, length)
    and [-wobble, wobble].all(
      aside => @is_clear(Axes.toward(from, leg.spot(1.0, aside)), min(length, first_stretch))
    )
}

fn Route.is_clear(self, ray: Axes, length: F64, margin: F64 = 0.0) -> Bool {
  needed = length - near_enough
  @clear_run(ray, needed, margin: margin) >= needed
}

// How far someone can walk along a ray, up to `limit`.
pub fn Route.clear_run(self, ray: Axes, limit: F64, margin: F64 = 0.0) -> F64 {
  var end = limit
  for obstacle in @obstacles {
    if obstacle.met_at(ray, margin) is some(distance) { end = min(end, distance) }
  }

  var run = 0.0
  while run < end {
    room = @room_to_the_edge(ray.spot(run, 0.0)) - margin
    if room < 0.0 { return run }
    run += max(room, 0.05)
  }

  end
}

// Whether there's nothing in the way within `radius` of a spot.
pub fn Route.is_open(self, spot: Spot, radius: F64) -> Bool {
  @room_to_the_edge(spot) >= radius and not @is_by_a_structure(spot, radius)
}

pub fn Route.is_by_a_structure(self, spot: Spot, radius: F64) -> Bool {
  @obstacles.any(obstacle => obstacle.gap(spot) <= radius)
}

// The shore, the village's bounds and a memory's mist are all at least this far away.
fn Route.room_to_the_edge(self, spot: Spot) -> F64 {
  // The river's bends make the ground a little steeper than its slope.
  shore = (ground_height(spot) - meters(@level + 1)) / (slope * 1.05)
  room = min(shore, min(breadth.depth_of(spot.x), extent.depth_of(spot.y)))
  viewpoint = @memory else return room
  min(room, memory_reach - (spot - viewpoint).length())
}
