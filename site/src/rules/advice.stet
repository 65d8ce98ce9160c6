// What Gran would tell someone who's looking for a viewpoint or a keepsake.
import ../geometry { Spot }
import ./camera { Pose }
import ./walker { Move }

const pace_length = 0.75

// `size` is in paces for a step, and in degrees for a turn.
pub data Advice { move: Move, size: Int }

// From a distance she points the way. Nearby, she has the player face the view and shuffle.
pub fn advise(pose: Pose, viewpoint: Pose) -> Advice {
  offset = viewpoint.spot - pose.spot
  if offset.length() > 7.0 { return point_the_way(pose, viewpoint.spot, leeway: 0.35) }
  angle = pose.turn_to(viewpoint)
  (ahead, aside) = (offset.dot(pose.forward()), offset.dot(pose.right()))
  if angle.abs() > 0.008 + 0.15 * min(1.0, offset.length()) { return turn(angle) }
  if ahead.abs() > aside.abs() { step(ahead, :forward, :back) } else { step(aside, :right, :left) }
}

// `leeway` is how far off she lets the player face. The way to a keepsake may be a narrow gap.
pub fn point_the_way(pose: Pose, goal: Spot, leeway: F64 = 0.1) -> Advice {
  bearing = pose.turn_to(Pose.facing(pose.spot, goal))
  if bearing.abs() > leeway {
    turn(bearing)
  } else {
    step((goal - pose.spot).length(), :forward, :back)
  }
}

fn turn(angle: F64) -> Advice {
  move: Move = if angle > 0.0 { :turn_left } else { :turn_right }
  Advice { move, size: angle.abs().to_degrees().round().to_int_clamped(0, 180) }
}

fn step(distance: F64, toward: Move, away: Move) -> Advice {
  move = if distance > 0.0 { toward } else { away }
  Advice { move, size: (distance.abs() / pace_length).round().to_int_clamped(0, 9999) }
}

pub fn Advice.words(self) -> Text {
  distance = if @size == 0 { "just a whisker" } else { "about {@size.with_noun("pace", "paces")}" }
  turning = if @size < 8 { "Turn a touch" } else if @size < 120 { "Turn" } else { "Turn round" }
  match @move {
    :turn_left => "{turning} to your left, love."
    :turn_right => "{turning} to your right, love."
    :forward => "Forward, {distance}."
    :back => "Back, {distance}."
    :left => "Step to your left, {distance}."
    :right => "Step to your right, {distance}."
  }
}
