// The bank of mist that stands where a memory ends: at its reach, or sooner at today's shore.
import browser
import math { tau }
import vectors { vec3 }
import ../geometry { Axes, Span, Spot }
import ../rules/walking { is_in_bounds, is_in_reach, memory_reach }
import ../rules/water { is_dry }
import ../village/valley { on_ground }
import ./color { rgb }
import ./lens { Lens, Pen }

const bearings = 120
const veils = 16

// `level` is that of today's water.
pub data Mist { viewpoint: Spot, level: Int }

fn Mist.is_clear_at(self, spot: Spot) -> Bool {
  is_in_reach(spot, @viewpoint) and is_dry(spot, @level) and is_in_bounds(spot)
}

// Whether all that's within `radius` of a spot is in the mist.
pub fn Mist.swallows(self, spot: Spot, radius: F64) -> Bool {
  not @is_clear_at(spot + (@viewpoint - spot).normalize_or_zero() * radius)
}

// How far the player can go along a ray from the viewpoint.
fn Mist.edge_along(self, ray: Axes) -> F64 {
  var span = Span(0.0, memory_reach)
  for _ in 0..10 {
    middle = span.middle()
    if @is_clear_at(ray.spot(middle, 0.0)) { span.from = middle } else { span.to = middle }
  }

  span.to
}

// Each veil is a little farther out and taller than the last, so the bank has a soft foot and top.
pub fn Mist.paint(self, pen: Pen, lens: Lens) {
  rays = List.filled_by(bearings, i => Axes(@viewpoint, tau * F64(i) / F64(bearings)))
  edges = rays.map(ray => @edge_along(ray))
  pen.fill_style = rgb(0xf4f3ee).css(opacity: 0.15)
  for veil in 0..veils {
    depth = F64(veil)
    posts = List.filled_by(bearings, i => {
      foot = on_ground(rays[i].spot(edges[i] + 0.6 + 0.25 * depth, 0.0))
      billow = (tau * F64(i * (5 + veil % 4 * 3)) / F64(bearings) + 2.4 * depth).sin()
      (foot, foot + vec3(0.0, 0.0, (2.2 + 0.4 * depth) * (1.0 + 0.12 * billow)))
    })

    pen.begin_path()
    for i, (foot, top) in posts {
      (next_foot, next_top) = posts[(i + 1) % bearings]
      if lens.may_show(foot, 4.0) { lens.trace(pen, [foot, next_foot, next_top, top]) }
    }

    pen.fill()
  }
}

test "the mist begins at 35 m, or at the shore or the village's bounds if they're nearer" {
  mist = Mist { viewpoint: Spot { x: 20.0, y: 315.0 }, level: 17_610 }
  edges = [0.0, 0.25, 0.5, 0.75].map(turn => mist.edge_along(Axes(mist.viewpoint, tau * turn)))

  // At x = 20 the shore is at y = 294.3, and the village ends at x = 46 and at y = 337.
  for i, wanted in [26.0, 22.0, 35.0, 20.7] { expect edges[i].is_near(wanted, 0.1) }
}
