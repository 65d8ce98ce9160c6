// A wall is cut into upright slabs. That one shape makes gables, arches, chimneys and gateposts,
// and a ruin is the same slabs cut shorter.
import math { tau }
import vectors { vec2 }
import ../geometry { Axes, Point, Span, mix }
import ./valley { ground_height }

// Two lengths that are closer than this are the same.
pub const hair = 0.001

// A corner is judged along 36 spokes, none of which is level or upright. Each is tried at a
// distance that's less than any slab is wide, and at one that's large enough to see from the road.
const spokes =
  List.filled_by(36, i => tau * (F64(i) + 0.5) / 36.0).map(it => vec2(it.cos(), it.sin()))

const spoke_lengths = [0.04, 0.15]

// A straight edge in a wall's face, with its height at each end.
pub data Edge { span: Span, left: F64, right: F64 }

pub fn Edge.level(from: F64, to: F64, height: F64) -> Edge {
  Edge { span: Span(from, to), left: height, right: height }
}

pub fn Edge.height_at(self, x: F64) -> F64 { mix(@left, @right, @span.share_of(x)) }
pub fn Edge.highest(self) -> F64 { max(@left, @right) }
pub fn Edge.lowest(self) -> F64 { min(@left, @right) }

pub fn Edge.part(self, span: Span) -> Edge {
  Edge { span, left: @height_at(span.from), right: @height_at(span.to) }
}

fn Edge.raised(self, lift: F64) -> Edge {
  Edge { ..self, left: @left + lift, right: @right + lift }
}

pub data Slab { bottom: Edge, top: Edge }

pub fn Slab.span(self) -> Span { @top.span }

pub fn Slab.part(self, span: Span) -> Slab {
  Slab { bottom: @bottom.part(span), top: @top.part(span) }
}

fn Slab.covers(self, x: F64, z: F64) -> Bool {
  @top.span.has(x) and @bottom.height_at(x) <= z <= @top.height_at(x)
}

pub fn Slab.corners(self) -> List<(F64, F64)> {
  Span { from, to } = @span()
  [(from, @bottom.left), (to, @bottom.right), (to, @top.right), (from, @top.left)]
}

pub type Filling = door | window | louvers | air

// Heights are above the floor. An arch springs from `head`, and is `rise` higher in the middle.
pub data Opening { filling: Filling, span: Span, sill: F64 = 0.0, head: F64, rise: F64 = 0.0 }

pub fn Opening.lintel(self) -> List<Edge> {
  if @rise == 0.0 { return [Edge.level(@span.from, @span.to, @head)] }
  curve = [(0.0, 0.0), (0.08, 0.5), (0.26, 0.86), (0.5, 1.0), (0.74, 0.86), (0.92, 0.5), (1.0, 0.0)]
  List.filled_by(curve.size - 1, i => Edge {
    span: Span(@span.at(curve[i].0), @span.at(curve[i + 1].0)),
    left: @head + @rise * curve[i].1,
    right: @head + @rise * curve[i + 1].1,
  })
}

// A wall runs along its x axis, and its outer face is toward negative y. `outline` and `openings`
// are as it was built, and are measured from `floor`. `slabs` is what stands, at its true height.
pub data Wall {
  axes: Axes,
  thickness: F64,
  floor: F64,
  outline: List<Edge>,
  openings: List<Opening> = [],
  slabs: List<Slab> = [],
}

pub fn Wall.span(self) -> Span {
  Span(@outline[0].span.from, @outline[@outline.size - 1].span.to)
}

pub fn Wall.ground_at(self, x: F64) -> F64 { ground_height(@axes.spot(x, 0.0)) }
pub fn Wall.on_face(self, x: F64, z: F64) -> Point { @axes.point(x, -@thickness / 2.0, z) }

// Fills the outline with stone, leaving the openings.
pub fn Wall.built(self) -> Wall {
  lintels = @openings.flat_map(opening => opening.lintel())
  cuts = (@outline + lintels).flat_map(edge => [edge.span.from, edge.span.to]).sorted()
  var slabs = List<Slab>()
  for i in 1..cuts.size {
    if cuts[i] - cuts[i - 1] > hair { slabs.append(@column(Span(cuts[i - 1], cuts[i]))) }
  }

  Wall { ..self, slabs }
}

fn Wall.column(self, span: Span) -> List<Slab> {
  var slabs = List<Slab>()
  var bottom = Edge { span, left: @ground_at(span.from), right: @ground_at(span.to) }
  for opening in @openings.filter(it => it.span.has(span.middle())).sorted_by(it => it.sill) {
    sill = Edge.level(span.from, span.to, @floor + opening.sill)
    if sill.left > bottom.highest() { slabs.push(Slab { bottom, top: sill }) }
    bottom = part_over(opening.lintel(), span).raised(@floor)
  }

  slabs.push(Slab { bottom, top: part_over(@outline, span).raised(@floor) })
  slabs
}

fn part_over(edges: [Edge], span: Span) -> Edge {
  edge = edges.first_where(it => it.span.has(span.middle())) else panic("an outline has a gap")
  edge.part(span)
}

// Whether there's stone at this place in the wall's face.
pub fn Wall.covers(self, x: F64, z: F64) -> Bool { @slabs.any(slab => slab.covers(x, z)) }

pub fn Wall.contains(self, point: Point) -> Bool {
  local = @axes.local(point.xy())
  local.y.abs() < @thickness / 2.0 and @covers(local.x, point.z)
}

// Whether the stone that stands has a corner at this point of its outer face. A slab's corner isn't
// enough, since the next slab may carry its edge straight on.
pub fn Wall.has_corner(self, point: Point) -> Bool {
  @slabs.any(
    slab => slab.corners()
      .any(((x, z)) => (@on_face(x, z) - point).length() < hair and @bends_at(x, z))
  )
}

// Stone and air each take half of the spokes on a straight edge, and one of them takes more at a
// corner. One spoke more isn't enough, since that's only a nick or a slight bend.
fn Wall.bends_at(self, x: F64, z: F64) -> Bool {
  nearby = @slabs.filter(slab => slab.span().gap(x) < spoke_lengths[1])
  var in_stone = 0, in_air = 0
  for spoke in spokes {
    covered = spoke_lengths.count(
      length => nearby.any(slab => slab.covers(x + length * spoke.x, z + length * spoke.y))
    )
    if covered == spoke_lengths.size { in_stone += 1 }
    if covered == 0 { in_air += 1 }
  }

  min(in_stone, in_air) > 0 and max(in_stone, in_air) > spokes.size / 2 + 1
}
