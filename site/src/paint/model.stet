// A structure, made ready to paint. A canvas has no depth buffer, so the parts are painted from far
// to near. The lines of the walls cut the plan into zones, and ordering by those is exact.
import browser
import ../geometry { Axes, Point, Span, Spot }
import ../village/structure { Structure, wall_thickness }
import ../village/valley { ground_height, on_ground }
import ../village/wall { Wall }
import ./color { one_of, rgb, scatter, sun }
import ./debris { block_faces, silt_bank }
import ./face { Air, Face }
import ./fittings { Sign, fitting_faces, sign_of }
import ./lens { Lens, Pen, Polygon }
import ./masonry { Finish, Side, edge_faces, on_side, side_faces }
import ./roof { paint_smoke, roof_planes, slates, smoking_chimneys }

data Part { along: Span, across: Span, faces: List<Face> }

pub type Model {
  axes: Axes,
  parts: List<Part>,
  sign: Sign?,
  chimneys: List<Point>,
  pub readonly shadow: List<Polygon>,
}

pub fn Model.new(structure: Structure) -> Model {
  finish = finish_of(structure)
  var parts = structure.walls.flat_map(wall => wall_parts(structure, wall, finish))
  for block in structure.rubble {
    parts.push(part_at(block.axes.origin, structure, block_faces(block, finish.color)))
  }

  var casters =
    structure.walls.flat_map(wall => wall.slabs.map(slab => on_side(wall, :outer, slab.corners())))
  if structure.has_roof() {
    planes = roof_planes(structure)
    casters.append(planes.flat_map(plane => plane.polygons))
    parts.push(roof_part(structure, planes))
  }

  Model {
    axes: structure.axes,
    parts,
    sign: sign_of(structure),
    chimneys: smoking_chimneys(structure),
    shadow: casters.map(shadow_of),
  }
}

fn finish_of(structure: Structure) -> Finish {
  pattern = structure.variety
  is_limewashed =
    structure.kind is :cottage | :inn or (structure.kind is :house | :shop and pattern % 5 < 3)
  if is_limewashed and not structure.is_ruined {
    return Finish {
      color: one_of([0xc8d2e2, 0xc6c4ae, 0xc2b6c2], pattern / 7),
      relief: 0.2,
      pattern,
    }
  }

  stone = rgb(0x85857e).mix(rgb(0x968a7a), scatter(pattern, 0))
  weathering = if structure.is_ruined { 0.5 } else { 0.0 }
  Finish { color: stone.mix(rgb(0x4c585c), weathering), relief: 1.0, pattern }
}

fn wall_parts(structure: Structure, wall: Wall, finish: Finish) -> List<Part> {
  var faces = edge_faces(wall, finish.color) + side_faces(wall, :outer, finish)

  // A ruin's inside is darker, so that its openings stand out. Under a roof, little of it shows.
  lining = if structure.has_roof() {
    Finish { ..finish, relief: 0.0 }
  } else {
    Finish { ..finish, color: finish.color * 0.72 }
  }

  faces.append(side_faces(wall, :inner, lining))
  if not structure.is_ruined { faces.append(fitting_faces(wall, structure.variety)) }
  var parts: List<Part> = [part_at(wall.axes.origin, structure, faces)]
  if structure.is_ruined and structure.kind != :bridge {
    for side in Side.all {
      bank = silt_bank(wall, side, structure.silt_depth, finish.pattern)
      parts.push(part_at(wall.axes.spot(0.0, side.sign * wall.thickness), structure, [bank]))
    }
  }

  parts
}

// A roof is painted after the walls that it rests on, but a pitched one goes behind its near gable.
fn roof_part(structure: Structure, planes: List<Face>) -> Part {
  kind = structure.kind
  Part {
    along: if kind.form == :gabled { zone(0.0, kind.length) } else { everywhere },
    across: everywhere,
    faces: planes + planes.flat_map(plane => slates(plane, structure.variety)),
  }
}

fn part_at(spot: Spot, structure: Structure, take faces: List<Face>) -> Part {
  local = structure.axes.local(spot)
  Part {
    along: zone(local.x, structure.kind.length),
    across: zone(local.y, structure.kind.depth),
    faces,
  }
}

const everywhere = Span(-1000.0, 1000.0)

// Each axis has five zones: outside, a wall, the room, the other wall, and outside again.
fn zone(value: F64, size: F64) -> Span {
  (outside, inside) = (size / 2.0, max(0.1, size / 2.0 - wall_thickness))
  bounds = [everywhere.from, -outside, -inside, inside, outside, everywhere.to]
  i = bounds.partition_point(bound => bound < value)
  Span(bounds[i - 1], bounds[i])
}

// All shadows run the same way round, so that those in one path don't cancel where they overlap.
fn shadow_of(polygon: Polygon) -> Polygon {
  shadow = polygon.map(
    point => on_ground(point.xy() - sun.xy() * ((point.z - ground_height(point.xy())) / sun.z))
  )
  turn = (shadow[2] - shadow[0]).xy().cross((shadow[shadow.size - 1] - shadow[1]).xy())
  if turn < 0.0 { shadow.reversed() } else { shadow }
}

pub fn Model.paint(self, pen: Pen, lens: Lens, air: Air) {
  for chimney in @chimneys { paint_smoke(pen, lens, chimney) }
  eye = @axes.local(lens.eye.xy())
  order = List
    .filled_by(@parts.size, i => i)
    .sorted_by(i => (-@parts[i].along.gap(eye.x), -@parts[i].across.gap(eye.y)))
  for i in order {
    for face in @parts[i].faces { face.paint(pen, lens, air) }
  }

  if @sign is some(sign) {
    sign.board.paint(pen, lens, air)
    sign.paint_words(pen, lens)
  }
}
