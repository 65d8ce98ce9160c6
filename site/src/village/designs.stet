// The pattern book: each kind of structure's size, outline and openings.
import ../geometry { Span }
import ./wall { Edge, Opening }

pub type Form = gabled | spired | open_topped | single_wall

// `length` is along the ridge, and `rise` is from the eaves to the ridge.
pub table Kind | form: Form   | length: F64 | depth: F64 | eaves: F64 | rise: F64 | sign: Str {
  cottage      | :gabled      | 7.4         | 5.0        | 2.9        | 2.1       | ""
  house        | :gabled      | 7.8         | 5.6        | 5.0        | 2.1       | ""
  barn         | :gabled      | 10.0        | 6.0        | 4.2        | 2.5       | ""
  school       | :gabled      | 10.4        | 5.8        | 3.9        | 2.6       | "SCHOOL"
  smithy       | :gabled      | 8.0         | 5.4        | 3.6        | 2.0       | "J. RAINE, SMITH"
  shop         | :gabled      | 8.2         | 5.6        | 5.2        | 2.0       | "POST OFFICE"
  inn          | :gabled      | 11.4        | 6.0        | 5.2        | 2.2       | "THE FLEECE"
  chapel       | :gabled      | 7.6         | 7.0        | 4.2        | 2.6       | ""
  church       | :gabled      | 12.0        | 6.2        | 4.6        | 3.2       | ""
  tower        | :spired      | 4.4         | 4.4        | 13.0       | 4.6       | ""
  mill         | :gabled      | 12.4        | 6.6        | 7.6        | 2.3       | "NETHERFOLD WOOL Co."
  chimney      | :open_topped | 1.7         | 1.7        | 19.0       | 0.0       | ""
  well         | :gabled      | 2.6         | 2.6        | 2.7        | 1.2       | ""
  cross        | :single_wall | 2.6         | 0.45       | 4.4        | 0.0       | ""
  garden_wall  | :single_wall | 8.0         | 0.4        | 0.75       | 0.0       | ""
  bridge       | :single_wall | 17.0        | 3.4        | 3.7        | 0.0       | ""
}

fn door(middle: F64) -> Opening {
  Opening { filling: :door, span: Span.around(middle, 1.1), head: 2.15 }
}

fn arched_door(middle: F64, width: F64, rise: F64) -> Opening {
  Opening { filling: :door, span: Span.around(middle, width), head: 2.0, rise }
}

fn archway(middle: F64, width: F64, head: F64, rise: F64) -> Opening {
  Opening { filling: :air, span: Span.around(middle, width), sill: -1.0, head, rise }
}

fn windows(middles: [F64], sill: F64, width: F64 = 1.0) -> List<Opening> {
  middles.map(x => Opening {
    filling: :window,
    span: Span.around(x, width),
    sill,
    head: sill + 1.2,
  })
}

fn lancets(middles: [F64], sill: F64, head: F64) -> List<Opening> {
  middles.map(x => Opening { filling: :window, span: Span.around(x, 1.0), sill, head, rise: 0.6 })
}

// The openings in the two walls that run along the ridge.
pub fn Kind.front_openings(self) -> List<Opening> {
  match self {
    :cottage => windows([-2.2, 2.2], 0.95) + [door(0.0)]
    :house => windows([-2.3, 2.3], 0.95) + windows([-2.3, 0.0, 2.3], 3.2) + [door(0.0)]
    :barn => windows([-3.6, 3.6], 2.0, width: 0.4) + [arched_door(-0.5, 3.2, 1.3)]
    :school => lancets([-3.8, -2.1, 2.1, 3.8], 1.2, 2.7) + [door(0.0)]
    :smithy => windows([2.4], 1.0, width: 1.4) + [arched_door(-1.2, 2.8, 0.5)]
    :shop => windows([-1.3], 0.9, width: 3.0) + windows([-2.2, 2.2], 3.4) + [door(2.2)]
    :inn =>
      windows([-4.0, -2.1, 2.1, 4.0], 0.95) + windows([-4.0, -2.1, 2.1, 4.0], 3.4) + [door(0.0)]
    :chapel => lancets([-2.0, 0.0, 2.0], 1.3, 3.0)
    :church => lancets([-4.2, -1.8, 0.6], 1.5, 3.3) + [arched_door(3.7, 1.6, 0.9)]
    :mill => windows([-4.6, -2.3, 2.3, 4.6], 0.95)
      + [door(0.0)]
      + [3.4, 5.7].flat_map(sill => windows([-4.6, -2.3, 0.0, 2.3, 4.6], sill))
    :cross => [hollow(Span(-0.75, -0.2)), hollow(Span(0.2, 0.75))]
    :bridge => [
      archway(-4.6, 2.6, 0.8, 1.1), archway(0.0, 4.6, 0.8, 2.0), archway(4.6, 2.6, 0.8, 1.1),
    ]
    :tower | :well => @end_openings()
    :chimney | :garden_wall => []
  }
}

// The space between the cross's steps and one of its arms.
fn hollow(span: Span) -> Opening { Opening { filling: :air, span, sill: 1.0, head: 3.3 } }

pub fn Kind.end_openings(self) -> List<Opening> {
  match self {
    :chapel =>
      lancets([-2.1, 2.1], 1.3, 3.0) + lancets([0.0], 4.0, 4.8) + [arched_door(0.0, 1.5, 0.8)]
    :church => lancets([0.0], 2.0, 4.6)
    :tower => [
      Opening { filling: :window, span: Span.around(0.0, 0.5), sill: 4.6, head: 6.0 },
      Opening { filling: :louvers, span: Span.around(0.0, 1.4), sill: 9.2, head: 11.0, rise: 0.9 },
    ]
    :well => [archway(0.0, 1.3, 1.7, 0.6)]
    :house | :inn | :mill => windows([1.1], 3.3, width: 0.8)
    :barn => windows([0.0], 3.8, width: 0.8)
    :school => lancets([0.0], 1.4, 3.2)
    else => []
  }
}

pub fn Kind.has_chimneys(self) -> Bool {
  self is :cottage | :house | :school | :smithy | :shop | :inn
}

// The top of an end wall. A chimney is part of its gable, so it can outlast the roof.
pub fn Kind.end_outline(self) -> List<Edge> {
  half = @depth / 2.0
  if @form != :gabled { return [Edge.level(-half, half, @eaves)] }
  verge = Edge { span: Span(0.0, half), left: @eaves + @rise, right: @eaves }
  if not @has_chimneys() { return mirrored([verge]) }
  mirrored([Edge.level(0.0, 0.5, verge.left + 0.9), verge.part(Span(0.5, half))])
}

// How far each of a garden wall's gateposts is from its middle.
pub const gateposts = Span(0.65, 1.1)

// The top of a structure that's a single wall.
pub fn Kind.single_outline(self) -> List<Edge> {
  half = @length / 2.0
  mirrored(match self {
    :cross => [
      Edge.level(0.0, 0.2, @eaves),
      Edge.level(0.2, 0.75, 3.75),
      Edge.level(0.75, half, 0.5),
    ]
    :bridge => [
      Edge.level(0.0, 1.5, @eaves),
      Edge { span: Span(1.5, half), left: @eaves, right: 1.7 },
    ]
    else => [
      Edge.level(0.0, gateposts.from, 0.15),
      Edge.level(gateposts.from, gateposts.to, 1.4),
      Edge.level(gateposts.to, half, @eaves),
    ]
  })
}

// Completes a symmetrical outline from its right half.
fn mirrored(right_half: List<Edge>) -> List<Edge> {
  left_half = right_half.reversed().map(edge => Edge {
    span: Span(-edge.span.to, -edge.span.from),
    left: edge.right,
    right: edge.left,
  })

  left_half + right_half
}
