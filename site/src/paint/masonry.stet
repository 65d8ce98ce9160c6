// Turns a wall into faces. Its edges come first, since its near side hides some of them.
import vectors { vec2, vec3 }
import ../geometry { Point, Span, mix }
import ../village/ruin { course_height }
import ../village/wall { Slab, Wall, hair }
import ./color { Color, rgb, scatter }
import ./face { Face, cut_at }
import ./lens { Polygon }

pub table Side | sign: F64 {
  outer        | -1.0
  inner        | 1.0
}

// `relief` is how plainly the separate stones show.
pub data Finish { color: Color, relief: F64, pattern: Int }

pub fn normal_of(wall: Wall, side: Side) -> Point {
  across = wall.axes.across() * side.sign
  vec3(across.x, across.y, 0.0)
}

pub fn on_side(wall: Wall, side: Side, corners: [(F64, F64)]) -> Polygon {
  corners.map(((x, z)) => wall.axes.point(x, side.sign * wall.thickness / 2.0, z))
}

pub fn panel(wall: Wall, side: Side, width: Span, height: Span) -> Polygon {
  (left, right) = (width.from, width.to)
  on_side(wall, side, [
    (left, height.from),
    (right, height.from),
    (right, height.to),
    (left, height.to),
  ])
}

pub fn side_faces(wall: Wall, side: Side, finish: Finish) -> List<Face> {
  normal = normal_of(wall, side)
  polygons = wall.slabs.map(slab => on_side(wall, side, slab.corners()))
  stains = [0.7, 1.25].map(height => Face {
    normal,
    color: rgb(0x3f4028),
    polygons: polygons.map(it => cut_at(it, wall.floor + height, :below)).filter(it => it.size > 2),
    opacity: 0.16 * finish.relief,
    range: 70.0,
  })

  stones = if finish.relief > 0.0 { stone_faces(wall, side, finish) } else { [] }
  [Face { normal, color: finish.color, polygons }] + stones + stains
}

// Lays stones of three tones in courses, wherever there's wall behind the whole stone.
fn stone_faces(wall: Wall, side: Side, finish: Finish) -> List<Face> {
  var tones = [0.8, 1.09, 1.2].map(brightness => Face {
    normal: normal_of(wall, side),
    color: finish.color * brightness,
    polygons: [],
    opacity: finish.relief,
    range: 62.0,
  })

  lowest = (wall.floor / course_height).to_int_clamped(0, 1000) - 2
  for course in lowest..lowest + 66 {
    height = Span(F64(course) * course_height, F64(course + 1) * course_height).widened(-0.022)
    for run in solid_runs(wall, height) {
      var x = run.from
      while x < run.to - 0.12 {
        luck = scatter(course, (x * 20.0).to_int_clamped(-999, 999), finish.pattern)
        width = Span(x, min(run.to, x + mix(0.35, 0.85, luck)))
        tone = (luck * 1000.0).to_int_clamped(0, 999) % 5
        if tone < tones.size {
          tones[tone].polygons.push(on_side(wall, side, stone(width, height, luck)))
        }

        x = width.to
      }
    }
  }

  tones
}

fn stone(width: Span, height: Span, luck: F64) -> List<(F64, F64)> {
  Span { from, to } = width.widened(-0.02)
  (a, b) = ((luck * 7.0).floor_mod(1.0) * 0.04, (luck * 13.0).floor_mod(1.0) * 0.04)
  [
    (from + a, height.from),
    (to - b, height.from + a),
    (to - a, height.to),
    (from + b, height.to - b),
  ]
}

// The stretches of a wall that are solid all through this band of heights.
fn solid_runs(wall: Wall, height: Span) -> List<Span> {
  solid =
    wall.slabs.filter(it => it.bottom.highest() <= height.from and it.top.lowest() >= height.to)
  var runs = List<Span>()
  for span in solid.map(it => it.span()).sorted_by(it => it.from) {
    if runs.last() is some(run) and span.from - run.to < hair {
      runs[runs.size - 1].to = span.to
    } else {
      runs.push(span)
    }
  }

  runs
}

// The tops, undersides and ends of the slabs, where they're open to the air.
pub fn edge_faces(wall: Wall, color: Color) -> List<Face> {
  var faces = List<Face>()
  for (from, to) in wall.slabs.flat_map(slab => open_edges(slab, wall)) {
    way = vec2(to.0 - from.0, to.1 - from.1).normalize() else continue
    normal = vec3(wall.axes.along.x * way.y, wall.axes.along.y * way.y, -way.x)
    polygon = on_side(wall, :outer, [from, to]) + on_side(wall, :inner, [to, from])
    if faces.find_where(face => face.normal.dot(normal) > 0.9999) is some(i) {
      faces[i].polygons.push(polygon)
    } else {
      faces.push(Face { normal, color, polygons: [polygon] })
    }
  }

  // The nearest upright end hides the sills and lintels behind it. Nothing hides a sloping top.
  faces.sorted_by(face => (0.001 < face.normal.z < 0.999, -face.normal.z.abs()))
}

// Each edge runs counterclockwise round its slab.
fn open_edges(slab: Slab, wall: Wall) -> List<((F64, F64), (F64, F64))> {
  [bottom_left, bottom_right, top_right, top_left] =
    slab.corners() else panic("a slab has four corners")
  var edges: List<((F64, F64), (F64, F64))> = [(top_right, top_left)]
  if slab.bottom.lowest() > wall.floor + 0.7 { edges.push((bottom_left, bottom_right)) }
  Span { from, to } = slab.span()
  for gap in gaps(wall, from - hair, Span(bottom_left.1, top_left.1)) {
    edges.push(((from, gap.to), (from, gap.from)))
  }

  for gap in gaps(wall, to + hair, Span(bottom_right.1, top_right.1)) {
    edges.push(((to, gap.from), (to, gap.to)))
  }

  edges
}

// The parts of a band of heights in which a wall has no stone at x.
fn gaps(wall: Wall, x: F64, height: Span) -> List<Span> {
  var found = List<Span>(), from = height.from
  for slab in wall.slabs.filter(it => it.span().has(x)).sorted_by(it => it.bottom.left) {
    found.push(Span(from, min(height.to, slab.bottom.height_at(x))))
    from = max(from, slab.top.height_at(x))
  }

  found.push(Span(from, height.to))
  found.filter(gap => gap.length() > 0.02)
}
