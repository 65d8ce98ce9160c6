// What Gran would tell someone who's looking for a viewpoint or a keepsake.
import ../geometry { Axes, Spot }
import ../village/valley { Street }
import ./camera { Pose }
import ./route { Route, first_stretch, near_enough }
import ./walker { Move }
import ./walking { has_room }
import ./water { level_below }
import ./world { PictureId, World }

const pace_length = 0.75
const least_leeway = 0.1

// Gran stops leading this near a keepsake, which is well within the meter that a dig reaches.
const underfoot = 0.6

// She counts on the water that's still to fall, so her way doesn't change as it goes.
pub fn route_to_viewpoint(world: World, id: PictureId, lowest_earned: Street) -> Route {
  Route(world.pictures[id].viewpoint.spot, world.ruins, level_below(lowest_earned))
}

// In a memory the village is whole, and the water waits at today's `level`.
pub fn route_to_keepsake(world: World, id: PictureId, level: Int) -> Route {
  Route(world.keepsakes[id], world.whole, level, memory: world.pictures[id].viewpoint.spot)
}

pub fn is_underfoot(keepsake: Spot, pose: Pose) -> Bool {
  (keepsake - pose.spot).length() < underfoot
}

// `size` is in paces for a step, and in degrees for a turn.
pub data Advice { move: Move, size: Int }

// From a distance she points the way. Nearby, she has the player face the view and shuffle.
// Returns none if she has no way from here.
pub fn advise(pose: Pose, viewpoint: Pose, route: Route) -> Advice? {
  offset = viewpoint.spot - pose.spot

  // Stepping ahead and aside keeps within the circle that has the player and the spot at its ends.
  if offset.length() > 7.0 or not route.is_open(pose.spot + offset / 2.0, offset.length() / 2.0) {
    return point_the_way(pose, route, leeway: 0.35)
  }

  angle = pose.turn_to(viewpoint)
  (ahead, aside) = (offset.dot(pose.forward()), offset.dot(pose.right()))
  if angle.abs() > 0.008 + 0.15 * min(1.0, offset.length()) { return turn(angle) }
  if ahead.abs() > aside.abs() { step(ahead, :forward, :back) } else { step(aside, :right, :left) }
}

// `leeway` is how far off she lets the player face, if there's nothing in the way that they face.
pub fn point_the_way(pose: Pose, route: Route, leeway: F64 = least_leeway) -> Advice? {
  if route.is_by_a_structure(pose.spot, 0.0) { return step_out(pose, route) }
  stop = try route.next_stop(pose.spot)
  (bearing, distance) = (pose.turn_to(Pose.facing(pose.spot, stop)), (stop - pose.spot).length())
  run = route.clear_run(Axes(pose.spot, pose.heading), distance)
  is_facing_it = bearing.abs() <= (if run == distance { leeway } else { least_leeway })
  if is_facing_it and run >= min(distance, first_stretch) - near_enough {
    step(run, :forward, :back)
  } else {
    turn(bearing)
  }
}

// A route doesn't go into a ruin or through a gate, so someone who's in one has to step out.
fn step_out(pose: Pose, route: Route) -> Advice? {
  var open = Move.all.filter(move => move.turn == 0.0)
  for look in 1..=110 {
    // She looks up to 13 m away, and most closely nearby, where a jamb's edge could stop a nudge.
    distance = (F64(look) / 30.0).powi(2)
    for move in copy open {
      spot = pose.spot + (pose.forward() * move.ahead + pose.right() * move.aside) * distance
      if route.is_open(spot, 0.0) { return step(distance, move, move) }
      if not has_room(spot, route.village) { open.retain(other => other != move) }
    }
  }

  none
}

fn turn(angle: F64) -> Advice {
  move: Move = if angle > 0.0 { :turn_left } else { :turn_right }
  Advice { move, size: angle.abs().to_degrees().round().to_int_clamped(0, 180) }
}

fn step(distance: F64, toward: Move, away: Move) -> Advice {
  move = if distance > 0.0 { toward } else { away }
  Advice { move, size: (distance.abs() / pace_length).round().to_int_clamped(0, 9999) }
}

pub fn Advice.words(self) -> Text {
  distance = if @size == 0 { "just a whisker" } else { "about {@size.with_noun("pace", "paces")}" }
  turning = if @size < 8 { "Turn a touch" } else if @size < 120 { "Turn" } else { "Turn round" }
  match @move {
    :turn_left => "{turning} to your left, love."
    :turn_right => "{turning} to your right, love."
    :forward => "Forward, {distance}."
    :back => "Back, {distance}."
    :left => "Step to your left, {distance}."
    :right => "Step to your right, {distance}."
  }
}
