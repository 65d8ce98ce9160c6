// What's underfoot: cracked mud now, and a meadow then. It's made afresh for each view from a grid
// round the eye, and fades out with distance.
import browser
import vectors { vec2, vec3 }
import ../geometry { Axes, Spot }
import ../village/valley { on_ground }
import ../village/village { is_on_road }
import ./color { rgb, scatter }
import ./lens { Lens, Pen, Polygon, add_oval }

const plate_size = 0.62
const plate_reach = 27

pub fn paint_mud(pen: Pen, lens: Lens) {
  paint_patches(pen, lens, rgb(0x6e563c).css(opacity: 0.06))
  range = plate_size * F64(plate_reach)

  // Setting a color is slow, so the plates differ only in their opacity.
  pen.fill_style = "#ecd9b8"
  pen.stroke_style = "#4d3a28"
  lens.each_cell(plate_size, plate_reach, (column, row) => {
    middle = vec3(F64(column) * plate_size, F64(row) * plate_size, lens.eye.z)
    nearness = 1.0 - (middle - lens.eye).length() / range
    if nearness <= 0.0 or lens.depth(middle) < 1.2 { return }
    shade = scatter(column, row, 3)
    pen.global_alpha = 0.45 * shade * nearness
    plate = plate_at(column, row)
    lens.fill(pen, plate)

    // The plate's neighbors draw its other three sides.
    pen.global_alpha = 0.75 * nearness
    pen.line_width = (0.006 + 0.009 * shade) * lens.focal / lens.depth(middle)
    pen.begin_path()
    lens.trace(pen, plate[..4])
    pen.stroke()
  })

  pen.global_alpha = 1
}

// A hole has a ring of wet spoil, and is darkest at the bottom.
pub fn paint_hole(pen: Pen, lens: Lens, spot: Spot) {
  pattern = (spot.x * 100.0 + spot.y * 10.0).to_int_clamped(-99_999, 99_999)
  for (radius, color) in [(0.5, "#8b7252"), (0.34, "#4d3a28"), (0.22, "#2a1f16")] {
    pen.fill_style = color
    lens.fill(pen, List.filled_by(14, i => {
      on_ground(Axes(spot, F64(i) * 0.45).spot(radius * (0.85 + 0.3 * scatter(i, pattern)), 0.0))
    }))
  }
}

// The plates are laid like bricks, with their six corners nudged so that no two are alike.
fn plate_at(column: Int, row: Int) -> Polygon {
  left = column * 2 + row.floor_mod(2) - 1
  [(0, 0), (1, 0), (2, 0), (2, 1), (1, 1), (0, 1)].map(((across, up)) => {
    (x, y) = (left + across, row + up)
    zigzag = 0.3 * F64((x + y).floor_mod(2))
    on_ground(
      vec2(F64(x) / 2.0 + 0.45 * scatter(x, y), F64(y) - 0.9 + zigzag + 0.55 * scatter(x, y, 1))
        * plate_size
    )
  })
}

// Broad blotches keep the middle distance from looking flat.
fn paint_patches(pen: Pen, lens: Lens, color: Str) {
  spacing = 6.0
  pen.fill_style = color
  lens.each_cell(spacing, 9, (column, row) => {
    middle = vec2(F64(column) + scatter(column, row), F64(row) + scatter(row, column)) * spacing
    lens.fill(
      pen,
      List.filled_by(
        9,
        i => on_ground(Axes(middle, F64(i) * 0.7).spot(1.2 + 1.4 * scatter(column, row, i), 0.0)),
      ),
    )
  })
}

pub fn paint_meadow(pen: Pen, lens: Lens) {
  paint_patches(pen, lens, rgb(0x4a5a28).css(opacity: 0.045))
  spacing = 0.7
  lens.each_cell(spacing, 24, (column, row) => {
    foot =
      on_ground(vec2(F64(column) + scatter(column, row), F64(row) + scatter(row, column)) * spacing)
    if lens.depth(foot) < 1.5 { return }
    (place, luck) = (lens.project(foot), scatter(column, row, 4))
    size = (0.05 + 0.07 * luck) * lens.focal / lens.depth(foot)
    if is_on_road(foot.xy()) {
      paint_dot(pen, place, size * 0.5, size * 0.16, "#b09c78")
      return
    }

    paint_tuft(pen, place, size)
    if luck > 0.72 {
      paint_dot(
        pen,
        place - vec2(0.0, size * 1.3),
        size * 0.2,
        size * 0.16,
        if luck > 0.86 { "#f7d84a" } else { "#fffdf4" },
      )
    }
  })
}

fn paint_dot(pen: Pen, middle: Spot, half_width: F64, half_height: F64, color: Str) {
  pen.fill_style = color
  pen.begin_path()
  add_oval(pen, middle, half_width, half_height)
  pen.fill()
}

fn paint_tuft(pen: Pen, foot: Spot, size: F64) {
  pen.fill_style = "#55833c"
  pen.begin_path()
  for (x, y) in [
    (-0.3, 0.0), (-0.7, 0.8), (-0.1, 0.2), (0.0, 1.3), (0.12, 0.2), (0.6, 0.9), (0.3, 0.0),
  ] {
    pen.line_to(foot.x + x * size, foot.y - y * size)
  }

  pen.fill()
}
