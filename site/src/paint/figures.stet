// Paints cutouts and trees, which always face the eye.
import browser
import vectors { vec2 }
import ../geometry { Axes, Spot }
import ../village/figure { Figure }
import ../village/valley { on_ground }
import ./color { Color, rgb, scatter }
import ./cutouts { shapes_of }
import ./face { Air }
import ./lens { Lens, Pen, add_oval }

pub fn paint_figure(pen: Pen, lens: Lens, air: Air, figure: Figure) {
  foot = on_ground(figure.spot)
  depth = lens.depth(foot)
  if depth < 0.8 or depth > figure.look.height * 60.0 { return }
  (place, centimeter) = (lens.project(foot), lens.focal / depth / 100.0)
  pen.save()
  pen.transform(centimeter, 0, 0, centimeter * lens.up, place.x, place.y)
  if air.water > foot.z {
    pen.begin_path()
    pen.rect(-1000, (foot.z - air.water) * 100.0, 2000, -2000)
    pen.clip()
  } else if lens.up > 0.0 {
    paint_shadow(pen, figure.look.width * 100.0)
  }

  pen.line_cap = :round
  pen.line_join = :round
  if figure.look is :tree | :dead_tree {
    pen.stroke_style = air.tint(rgb(0x40362f)).css()
    paint_bough(pen, vec2(0.0, -12.0), -1.57, 4, figure.variety)
  }

  if figure.look == :tree { paint_leaves(pen, air, figure.variety) }
  paint_cutout(pen, air, figure)
  pen.restore()
}

fn paint_shadow(pen: Pen, width: F64) {
  pen.fill_style = rgb(0x2a2440).css(opacity: 0.25)
  pen.begin_path()
  add_oval(pen, vec2(0.0, 0.0), width * 0.6, 4.0 + width * 0.04)
  pen.fill()
}

fn paint_cutout(pen: Pen, air: Air, figure: Figure) {
  for shape in shapes_of(figure.look) {
    match shape {
      :patch(ink, path) => {
        pen.fill_style = air.tint(ink.color(figure.variety)).css()
        pen.fill(Path2D(path), :nonzero)
      }
      :line(ink, width, path) => {
        pen.stroke_style = air.tint(ink.color(figure.variety)).css()
        pen.line_width = width
        pen.stroke(Path2D(path))
      }
    }
  }
}

fn paint_bough(pen: Pen, from: Spot, angle: F64, forks: Size, pattern: Int) {
  to = Axes(from, angle).spot(F64(forks + 1) * (24.0 + 16.0 * scatter(pattern, 1)), 0.0)
  pen.line_width = 2.5 + 1.7 * F64(forks * forks)
  pen.begin_path()
  pen.move_to(from.x, from.y)
  pen.line_to(to.x, to.y)
  pen.stroke()
  if forks == 0 { return }
  for i, side in [-1.0, 1.0] {
    paint_bough(
      pen,
      to,
      angle + side * (0.15 + 0.55 * scatter(pattern, i, 2)),
      forks - 1,
      pattern * 2 + i,
    )
  }
}

// The clumps get lighter, smaller and higher with each layer.
fn paint_leaves(pen: Pen, air: Air, pattern: Int) {
  for layer, color in [rgb(0x2f5a34), rgb(0x477a3c), rgb(0x6f9c48)] {
    pen.fill_style = air.tint(color).css()
    pen.begin_path()
    for clump in 0..34 {
      middle = vec2(0.0, -430.0 - 24.0 * F64(layer))
      reach = 34.0 * F64(clump).sqrt() * (0.75 + 0.25 * scatter(pattern, clump, layer))
      radius = (80.0 - 24.0 * F64(layer)) * (0.6 + 0.4 * scatter(clump, pattern, layer))
      add_oval(
        pen,
        Axes(middle, 2.4 * F64(clump) + F64(layer)).spot(reach, 0.0),
        radius,
        radius * 0.8,
      )
    }

    pen.fill()
  }
}
