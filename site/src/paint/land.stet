// The valley's sides, its roads and the water.
import browser
import vectors { vec2, vec3 }
import ../geometry { Point }
import ../village/valley {
  breadth, contour, ground_height, last_street, on_ground, road_width, road_y,
}
import ../village/village { lane_x }
import ./color { Color, Era, rgb, scatter }
import ./lens { Lens, Pen, Polygon, add_oval, near, vertical_gradient }
import ./sky { paint_hills }

// The height of the water when the reservoir is full.
const brim = 25.0

// The shapes that never change, worked out once.
pub type Land {
  rim: Polygon,
  full_shore: Polygon,
  tide_marks: List<Polygon>,
  fields: List<Polygon>,
  woods: List<Point>,
  roads: List<Polygon>,
}

pub fn Land.new() -> Land {
  Land {
    rim: contour(62.0),
    full_shore: contour(brim),
    tide_marks: List.filled_by(22, i => contour(brim - F64(i / 2) * 2.2 - F64(i % 2) * 0.7)),
    fields: List.filled_by(120, field),
    woods: List.filled_by(900, hedgerow_tree).filter(point => point.z < 62.0),
    roads: List.filled_by(last_street + 1, street => street_outline(road_y(street)))
      + [lane_outline()],
  }
}

// The fields across the river are a crooked grid, 20 wide.
fn field_corner(column: Int, row: Int) -> Point {
  x = (F64(column - 10) + 0.6 * scatter(column, row, 1)) * 70.0
  y = -(F64(row) + 0.5 * scatter(column, row, 2)) * 62.0 - 20.0
  on_ground(vec2(x, y))
}

fn field(number: Int) -> Polygon {
  [(0, 0), (1, 0), (1, 1), (0, 1)].map(((x, y)) => field_corner(number % 20 + x, number / 20 + y))
}

fn hedgerow_tree(number: Int) -> Point {
  corners = field((scatter(number / 7, 3) * 120.0).to_int_clamped(0, 119))
  corners[number / 7 % 3].mix(corners[number / 7 % 3 + 1], scatter(number, 4))
}

fn street_outline(y: F64) -> Polygon {
  List.filled_by(100, i => {
    (step, side) = if i < 50 { (i, -0.5) } else { (99 - i, 0.5) }
    on_ground(vec2(breadth.at(F64(step) / 49.0), y + side * road_width + 0.3 * scatter(i, 5)))
  })
}

fn lane_outline() -> Polygon {
  List.filled_by(280, i => {
    (step, side) = if i < 140 { (i, 0.5) } else { (279 - i, -0.5) }
    y = 8.0 + F64(step) * 3.0
    on_ground(vec2(lane_x(y) + side * 3.8 + 0.25 * scatter(i, 6), y))
  })
}

pub fn Land.paint(self, pen: Pen, lens: Lens, era: Era) {
  palette = era.palette()
  pen.fill_style = into_haze(pen, lens, palette.grass, palette.haze)
  fill_below(pen, lens, [@rim])
  for i, field in @fields {
    pen.fill_style = rgb(0x2f5a2a).mix(rgb(0xf0dc8a), scatter(i, 7)).css(opacity: 0.22)
    if field.all(corner => corner.z < 62.0) { lens.fill(pen, field) }
  }

  if era == :present {
    pen.fill_style = into_haze(pen, lens, palette.ground, palette.haze)
    fill_below(pen, lens, [@full_shore])
    pen.fill_style = rgb(0x6b5238).css(opacity: 0.09)
    fill_below(pen, lens, @tide_marks)
  }

  @paint_woods(pen, lens, era)
  pen.fill_style = palette.road.css(opacity: if era == :past { 1.0 } else { 0.55 })
  pen.begin_path()
  for road in @roads { lens.trace(pen, road) }
  pen.fill()
}

fn Land.paint_woods(self, pen: Pen, lens: Lens, era: Era) {
  pen.fill_style = rgb(0x35512f).mix(era.palette().haze, 0.34).css()
  pen.begin_path()
  for i, foot in @woods {
    if (era == :present and foot.z < brim + 1.0) or not lens.may_show(foot, 0.0) { continue }
    radius = 2.2 + 2.2 * scatter(i, 8)
    size = radius * lens.focal / lens.depth(foot)
    add_oval(pen, lens.project(foot + vec3(0.0, 0.0, radius * 0.5)), size, size * 0.8)
  }

  pen.fill()
}

// Far ground is near the horizon, so a gradient can stand in for the haze.
fn into_haze(pen: Pen, lens: Lens, color: Color, haze: Color) -> CanvasGradient {
  colors = [0.36, 0.12, 0.04, 0.0].map(share => color.mix(haze, share).css())
  vertical_gradient(
    pen,
    lens.center.y - lens.focal * 0.04,
    lens.center.y + lens.focal * 0.5,
    colors,
  )
}

// Fills the ground below one contour, or between each pair of them. The rectangle starts where the
// lens cuts the contour off. For one that's above the eye, that turns its inside out, as it should.
fn fill_below(pen: Pen, lens: Lens, contours: [Polygon]) {
  pen.begin_path()
  for line in contours {
    lens.trace(pen, line)
    cut = lens.center.y - (line[0].z - lens.eye.z) * lens.focal / near
    pen.rect(0, cut.clamp(0.0, lens.height), lens.width, lens.height)
  }

  pen.fill(:evenodd)
}

// `paint_reflections` is called with the pen clipped to the water.
pub fn paint_water(pen: Pen, lens: Lens, era: Era, level: F64, paint_reflections: fn()) {
  for damp in [0.34, 0.2, 0.08] {
    pen.fill_style = rgb(0x3d2f22).css(opacity: if era == :past { 0.05 } else { 0.16 })
    lens.fill(pen, contour(level + damp))
  }

  palette = era.palette()
  pen.fill_style = palette.haze.css(opacity: 0.7)
  lens.fill(pen, contour(level + 0.006))
  sheen = palette.zenith.mix(palette.haze, 0.62)
  colors = [0.0, 0.35, 0.65, 0.85].map(share => sheen.mix(palette.water, share).css())
  pen.fill_style = vertical_gradient(pen, lens.center.y, lens.center.y + lens.focal * 0.55, colors)
  lens.fill(pen, contour(level))
  pen.save()
  pen.clip()
  pen.fill_style = palette.water.css(opacity: 0.24)
  paint_hills(pen, lens.reflected_in(level), 2)
  paint_reflections()
  paint_ripples(pen, lens, level)
  pen.restore()
}

// Ripples are scattered on three grids, each coarser and wider than the last.
fn paint_ripples(pen: Pen, lens: Lens, level: F64) {
  pen.fill_style = rgb(0xfff6e0).css(opacity: 0.3)
  pen.begin_path()
  for spacing in [1.7, 5.0, 15.0] {
    lens.each_cell(spacing, 10, (column, row) => {
      spot = vec2(F64(column) + scatter(column, row), F64(row) + scatter(row, column)) * spacing
      point = vec3(spot.x, spot.y, level)
      if lens.depth(point) < spacing * 2.5 { return }
      size = (0.1 + 0.25 * scatter(column, row, 1)) * spacing * lens.focal / lens.depth(point)
      add_oval(pen, lens.project(point), size, 0.3 + size * 0.03 / spacing)
    })
  }

  pen.fill()
}
