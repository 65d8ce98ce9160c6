// How the player's steps and turns play out over time.
import vectors { vec2 }
import ../geometry { Spot }
import ../village/valley { Street, last_street, road_y }
import ../village/village { Village, lane_x }
import ./camera { Pose }
import ./walking { has_room, is_in_reach, walk }
import ./water { is_dry, level_below }

pub table Move | label: Str     | ahead: F64 | aside: F64 | turn: F64 {
  turn_left    | "Turn left"    | 0.0        | 0.0        | 1.0
  forward      | "Walk forward" | 1.0        | 0.0        | 0.0
  turn_right   | "Turn right"   | 0.0        | 0.0        | -1.0
  left         | "Step left"    | 0.0        | -1.0       | 0.0
  back         | "Step back"    | -1.0       | 0.0        | 0.0
  right        | "Step right"   | 0.0        | 1.0        | 0.0
}

// These are in meters and radians a second.
const top_speed = 4.6
const top_turn = 1.7

// `goal` is a spot that the player has clicked. The two paces run from 0 to 1.
pub data Walker { pose: Pose, goal: Spot? = none, pace: F64 = 0.0, turning_pace: F64 = 0.0 }

pub fn Walker.advance(
  edit self,
  moves: [Move],
  seconds: F64,
  village: Village,
  level: Int,
  memory: Spot? = none,
) {
  claim if is_dry(old @pose.spot, level) { is_dry(@pose.spot, level) }
  claim if has_room(old @pose.spot, village) { has_room(@pose.spot, village) }
  claim if is_in_reach(old @pose.spot, memory) { is_in_reach(@pose.spot, memory) }

  if not moves.is_empty() { @goal = none }
  turn = moves.sum(move => move.turn).sign()
  @turning_pace = next_pace(@turning_pace, turn != 0.0, seconds)
  @pose.heading += turn * top_turn * @turning_pace * seconds

  way = @way(moves)
  @pace = next_pace(@pace, way.length() > 0.0, seconds)
  if @pace == 0.0 {
    @goal = none
    return
  }

  stride = top_speed * @pace * seconds
  from = @pose.spot
  step = way.normalize_or_zero() * min(stride, way.length())
  @pose.spot = walk(from, step, village, level, memory: memory)

  // A short step means that the goal has been reached, or that something is in the way.
  if (@pose.spot - from).length() < stride / 2.0 { @goal = none }
}

fn Walker.way(self, moves: [Move]) -> Spot {
  if @goal is some(goal) { return goal - @pose.spot }
  @pose.forward() * moves.sum(move => move.ahead) + @pose.right() * moves.sum(move => move.aside)
}

// A move starts slowly, so that a tap makes a fine adjustment.
fn next_pace(pace: F64, is_moving: Bool, seconds: F64) -> F64 {
  if is_moving { (pace + seconds * (0.25 + 2.5 * pace)).clamp(0.09, 1.0) } else { 0.0 }
}

// Goes a share of the way to another pose. The shore winds, so that way may cross an inlet.
pub fn Walker.ease_toward(edit self, pose: Pose, share: F64, level: Int) {
  claim if is_dry(old @pose.spot, level) { is_dry(@pose.spot, level) }

  spot = @pose.spot.mix(pose.spot, share)
  if is_dry(spot, level) { @pose.spot = spot }
  @pose.heading += @pose.turn_to(pose) * share
}

// On the lane above a street, looking down at the water.
pub fn arrival(above: Street) -> Pose {
  claim is_dry(result.spot, level_below(above))

  arrivals[above]
}

// Where the lane crosses a street's road, looking down the lane.
pub fn crossing(street: Street) -> Pose {
  claim is_dry(result.spot, level_below(street))

  crossings[street]
}

type DryInEachStreet = List<Pose>
  where it.size == last_street + 1
    and every street in 0..=last_street { is_dry(it[street].spot, level_below(street)) }

// A proof can't follow the lane's cosine, so the compiler works these out, and checks each one.
const arrivals: DryInEachStreet = down_the_lane(6.0)
const crossings: DryInEachStreet = down_the_lane(0.0)

fn down_the_lane(above_road: F64) -> List<Pose> {
  List.filled_by(last_street + 1, street => {
    y = road_y(street) + above_road
    Pose.facing(vec2(lane_x(y), y), vec2(lane_x(y - 20.0), y - 20.0))
  })
}
