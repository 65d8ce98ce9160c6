// Lengths are in meters. x runs along the river, y climbs away from it, and z is up.
import vectors { Vec2, Vec3, vec2, vec3 }

pub type Spot = Vec2<F64>
pub type Point = Vec3<F64>

pub fn mix(from: F64, to: F64, share: F64) -> F64 { from + (to - from) * share }

pub data Span { from: F64, to: F64 }

pub fn Span.new(from: F64, to: F64) -> Span { Span { from, to } }

pub fn Span.around(middle: F64, length: F64) -> Span {
  Span(middle - length / 2.0, middle + length / 2.0)
}

pub fn Span.length(self) -> F64 { @to - @from }
pub fn Span.at(self, share: F64) -> F64 { mix(@from, @to, share) }
pub fn Span.middle(self) -> F64 { @at(0.5) }
pub fn Span.share_of(self, value: F64) -> F64 { (value - @from) / @length() }
pub fn Span.has(self, value: F64) -> Bool { @from <= value <= @to }
pub fn Span.widened(self, margin: F64) -> Span { Span(@from - margin, @to + margin) }

// How far outside the span a value is.
pub fn Span.gap(self, value: F64) -> F64 { max(0.0, max(@from - value, value - @to)) }

// How far inside the span a value is, which is negative if it's outside.
pub fn Span.depth_of(self, value: F64) -> F64 { min(value - @from, @to - value) }

// A building's or a wall's own coordinates. `along` is its x axis, and has a length of one.
pub data Axes { origin: Spot, along: Spot }

pub fn Axes.new(origin: Spot, angle: F64) -> Axes {
  Axes { origin, along: vec2(angle.cos(), angle.sin()) }
}

pub fn Axes.toward(origin: Spot, target: Spot) -> Axes {
  Axes { origin, along: (target - origin).normalize_or_zero() }
}

pub fn Axes.across(self) -> Spot { vec2(-@along.y, @along.x) }

pub fn Axes.spot(self, x: F64, y: F64) -> Spot {
  vec2(@origin.x + @along.x * x - @along.y * y, @origin.y + @along.y * x + @along.x * y)
}

pub fn Axes.point(self, x: F64, y: F64, z: F64) -> Point {
  spot = @spot(x, y)
  vec3(spot.x, spot.y, z)
}

pub fn Axes.local(self, spot: Spot) -> Spot {
  (dx, dy) = (spot.x - @origin.x, spot.y - @origin.y)
  vec2(dx * @along.x + dy * @along.y, dy * @along.x - dx * @along.y)
}

expect [1.0, 3.0, 7.0].map(value => Span(2.0, 4.0).gap(value)) == [1.0, 0.0, 3.0]

test "axes turn counterclockwise, and convert both ways" {
  axes = Axes { origin: vec2(10.0, 20.0), along: vec2(0.0, 1.0) }
  expect axes.spot(3.0, 1.0) == vec2(9.0, 23.0)
  expect axes.local(vec2(9.0, 23.0)) == vec2(3.0, 1.0)
}
