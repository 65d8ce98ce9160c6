import math { pi }
import vectors { vec2, vec3 }

// The ground is 6 m high at this wall's middle.
fn sample(opening: Opening) -> Wall {
  axes = Axes(vec2(0.0, 100.0), 0.0)
  outline: List<Edge> = [Edge.level(-3.0, 3.0, 3.0)]
  Wall { axes, thickness: 0.5, floor: 6.0, outline, openings: [opening] }.built()
}

const window = Opening { filling: :window, span: Span(-1.0, 1.0), sill: 1.0, head: 2.0 }

test "there's stone all round a window, and none in it" {
  wall = sample(window)
  expect wall.slabs.size == 4
  expect [6.5, 7.5, 8.5, 9.5].map(z => wall.covers(0.0, z)) == [true, false, true, false]
  expect wall.contains(vec3(2.0, 100.2, 7.5)) and not wall.contains(vec3(2.0, 100.3, 7.5))
}

test "an arch is highest in the middle" {
  wall = sample(Opening { ..window, rise: 0.6 })
  expect not wall.covers(0.0, 8.5) and wall.covers(0.9, 8.5)
}

test "a window's corner is a corner of the stone, and the middle of its lintel isn't" {
  wall = sample(window)
  expect wall.has_corner(vec3(1.0, 99.75, 8.0))
  expect not wall.has_corner(vec3(0.0, 99.75, 8.0))
}

// Whether there's a corner where the second of two slabs begins. The first is level, 2 m high.
fn is_corner_at_joint(left: F64, right: F64) -> Bool {
  outline: List<Edge> = [Edge.level(-1.0, 0.0, 2.0), Edge { span: Span(0.0, 1.0), left, right }]
  wall = Wall { ..sample(window), outline, openings: [] }.built()
  wall.has_corner(wall.on_face(0.0, 8.0))
}

test is_corner_at_joint {
  2.0, 2.0   => false  // The top runs straight on.
  2.02, 2.02 => false  // Nobody would notice a step of 2 cm, or a bend of 3°.
  1.98, 1.98 => false
  2.0, 2.05  => false
  2.1, 2.1   => true
  1.9, 1.9   => true
  2.0, 2.5   => true
  2.0, 1.5   => true
}

test "a joint isn't a corner on a straight slope, or inside the stone" {
  verge = Edge { span: Span(-3.0, 3.0), left: 3.0, right: 6.0 }
  sloped = Wall { ..sample(window), outline: [verge] }.built()
  expect not sloped.has_corner(sloped.on_face(1.0, 11.0))
  expect sloped.has_corner(sloped.on_face(3.0, 12.0))

  var blocked_up = sample(window)
  blocked_up.slabs.push(Slab {
    bottom: Edge.level(-1.0, 1.0, 7.0),
    top: Edge.level(-1.0, 1.0, 8.0),
  })

  expect not blocked_up.has_corner(vec3(1.0, 99.75, 8.0))
}

test "a joint isn't a corner just because there's one beside it" {
  outline: List<Edge> = [Edge.level(-1.0, 0.0, 2.0), Edge.level(0.0, 0.08, 2.0)]
  wall = Wall { ..sample(window), outline, openings: [] }.built()
  expect not wall.has_corner(wall.on_face(0.0, 8.0))
  expect wall.has_corner(wall.on_face(0.08, 8.0))
}

// A model of a corner, which shares nothing with `has_corner`. It adds up the angles that the slabs
// fill round a point, which come to half a turn on a straight edge, and to a whole one inside.
pub fn turns_at(wall: Wall, point: Point) -> Bool {
  local = wall.axes.local(point.xy())
  if not local.y.is_near(-wall.thickness / 2.0, 0.001) { return false }
  degrees = wall.slabs.sum(slab => angle_filled(slab, local.x, point.z)).to_degrees()
  [0.0, 180.0, 360.0].all(flat => not degrees.is_near(flat, 5.0))
}

// An edge that passes within 1 cm is taken to go through the point.
fn angle_filled(slab: Slab, x: F64, z: F64) -> F64 {
  Span { from, to } = slab.top.span
  (above, below) = (slab.top.height_at(x) - z, z - slab.bottom.height_at(x))
  if x < from - 0.001 or x > to + 0.001 or above < -0.01 or below < -0.01 { return 0.0 }
  [(-1.0, x - from), (1.0, to - x)].sum(((side, room)) => {
    upper = if above > 0.01 { pi / 2.0 } else { side * pitch(slab.top) }
    lower = if below > 0.01 { -pi / 2.0 } else { side * pitch(slab.bottom) }
    if room > 0.001 { upper - lower } else { 0.0 }
  })
}

fn pitch(edge: Edge) -> F64 { (edge.right - edge.left).atan2(edge.span.length()) }
