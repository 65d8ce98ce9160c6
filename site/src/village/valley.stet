// The shape of the land. It's a long bowl with the river at the bottom, so no part of the ground
// ever hides another. The streets run level along one side, each below the one before.
import vectors { vec3 }
import ../geometry { Point, Span, Spot }

pub const slope = 0.06
const far_slope = 0.13

// Beyond this distance along the river, the valley's floor starts to rise.
const floor_reach = 200.0
const end_slope = 0.05

pub const last_street = 12
pub type Street = Int where 0 <= it <= last_street

pub const street_names: List<Text> = [
  "Fell Road", "Well Lane", "School Lane", "Smithy Fold", "Church Walk", "Market Place",
  "Post Office Row", "Fleece Yard", "Chapel Street", "Weavers’ Row", "Mill Lane", "Waterside",
  "Bridge End",
]

pub const street_spacing = 24
pub const lowest_road = 23
pub const road_width = 4.4

// How far the village, and anyone walking in it, can go each way.
pub const breadth = Span(-46.0, 46.0)
pub const extent = Span(0.0, road_y(0) + 26.0)

pub fn road_y(street: Street) -> F64 { F64(lowest_road + (last_street - street) * street_spacing) }

// A street is its road, and the row of houses below that.
pub fn street_at(spot: Spot) -> Street {
  ((road_y(0) + 7.0 - spot.y) / F64(street_spacing)).to_int_clamped(0, last_street)
}

fn meander(x: F64) -> F64 { 0.9 * (x / 8.0).sin() + 0.35 * (x / 2.3).sin() }

fn floor_height(x: F64) -> F64 { max(0.0, x.abs() - floor_reach) * end_slope }

pub fn ground_height(spot: Spot) -> F64 {
  from_river = spot.y - meander(spot.x)
  floor_height(spot.x) + max(from_river * slope, -from_river * far_slope)
}

pub fn on_ground(spot: Spot) -> Point { vec3(spot.x, spot.y, ground_height(spot)) }

// The closed line on which the ground has this height. Its points are closest together by the
// village, where they're seen from nearby.
pub fn contour(height: F64) -> List<Point> {
  reach = floor_reach + height / end_slope
  var points = List<Point>()
  for step in -70..70 {
    share = F64(step) / 70.0
    x = 90.0 * share + (reach - 90.0) * share.powi(9)
    points.push(vec3(x, meander(x) + (height - floor_height(x)) / slope, height))
  }

  for step in -16..16 {
    x = -reach * F64(step) / 16.0
    points.push(vec3(x, meander(x) - (height - floor_height(x)) / far_slope, height))
  }

  points
}
