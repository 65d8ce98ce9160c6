// The family's box camera. It's always held level, at the height of the player's own eyes.
import math { pi, tau }
import vectors { vec2, vec3 }
import ../geometry { Point, Spot }
import ../village/valley { ground_height }

// These are in the frame's own units, from its top left corner, whatever size it's drawn at.
pub const frame_width = 900
pub const frame_height = 600
pub const horizon = 350
pub const focal_length = 800

const eye_height = 1.6

// `heading` is in radians, counterclockwise from the x axis.
pub data Pose { spot: Spot, heading: F64 }

pub fn Pose.forward(self) -> Spot { vec2(@heading.cos(), @heading.sin()) }
pub fn Pose.right(self) -> Spot { vec2(@heading.sin(), -@heading.cos()) }
pub fn Pose.eye(self) -> Point { vec3(@spot.x, @spot.y, ground_height(@spot) + eye_height) }

pub fn Pose.facing(spot: Spot, target: Spot) -> Pose {
  Pose { spot, heading: (target.y - spot.y).atan2(target.x - spot.x) }
}

// The shortest turn to another pose's heading. It's positive to the left.
pub fn Pose.turn_to(self, other: Pose) -> F64 {
  (other.heading - @heading + pi).floor_mod(tau) - pi
}

const farthest = 100_000
pub type Coordinate = Int where -farthest <= it <= farthest

pub data Place { x: Coordinate, y: Coordinate }

pub fn Place.is_in_frame(self) -> Bool { 0 <= @x <= frame_width and 0 <= @y <= frame_height }

pub fn Place.distance_squared(self, other: Place) -> Int {
  (@x - other.x) * (@x - other.x) + (@y - other.y) * (@y - other.y)
}

// Where a point falls, which may be outside the frame. Returns none if it's behind the camera.
pub fn Pose.place_of(self, point: Point) -> Place? {
  offset = point - @eye()
  depth = offset.xy().dot(@forward())
  if depth < 0.1 { return none }
  scale = F64(focal_length) / depth
  Place {
    x: nearest_coordinate(F64(frame_width / 2) + offset.xy().dot(@right()) * scale),
    y: nearest_coordinate(F64(horizon) - offset.z * scale),
  }
}

fn nearest_coordinate(value: F64) -> Coordinate {
  value.round().to_int_clamped(-farthest, farthest)
}
