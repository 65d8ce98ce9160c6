// The sky and the far hills, which are too distant to move as the player walks.
import browser
import math { tau }
import vectors { vec2, vec3 }
import ./color { Palette, rgb, scatter }
import ./lens { Lens, Pen, add_oval, vertical_gradient }

pub fn paint_sky(pen: Pen, lens: Lens, palette: Palette) {
  colors = [0.0, 0.3, 0.7, 1.0].map(share => palette.zenith.mix(palette.haze, share).css())
  pen.fill_style = vertical_gradient(
    pen,
    lens.center.y - lens.focal * 0.7,
    lens.center.y - lens.focal * 0.08,
    colors,
  )
  pen.fill_rect(0, 0, lens.width, lens.height)
  pen.fill_style = rgb(0xfff8ea).css(opacity: 0.3)
  for cloud in 0..22 { paint_cloud(pen, lens, cloud) }
  for range in 0..3 {
    pen.fill_style = palette.hills
      .mix(palette.grass, F64(range) * 0.3)
      .mix(palette.haze, 0.62 - F64(range) * 0.17)
      .css()
    paint_hills(pen, lens, range)
  }
}

fn paint_cloud(pen: Pen, lens: Lens, cloud: Int) {
  bearing = tau * (F64(cloud) + scatter(cloud, 1)) / 22.0
  rise = 0.2 + 0.4 * scatter(cloud, 2)
  middle = lens.eye + vec3(bearing.cos(), bearing.sin(), rise)
  if lens.depth(middle) < 0.3 { return }
  size = lens.focal / lens.depth(middle) * rise * 0.3
  for layer in 0..2 {
    pen.begin_path()
    for puff in 0..5 {
      offset = vec2(scatter(cloud, puff, layer) * 1.8 - 0.9, scatter(cloud, puff, layer + 2) * 0.22)
      add_oval(pen, lens.project(middle) + offset * size, size * 0.6, size * 0.055)
    }

    pen.fill()
  }
}

// Range 0 is the farthest.
pub fn paint_hills(pen: Pen, lens: Lens, range: Int) {
  foot = lens.center.y + lens.up * lens.focal * 0.05
  pen.begin_path()
  pen.move_to(0, foot)
  for step in 0..=80 {
    x = lens.width * F64(step) / 80.0
    bearing = lens.heading - ((x - lens.center.x) / lens.focal).atan()
    rise = skyline(bearing, F64(range)) * lens.focal.hypot(x - lens.center.x)
    pen.line_to(x, lens.center.y - rise * lens.up)
  }

  pen.line_to(lens.width, foot)
  pen.fill()
}

// The hills are lowest toward the two ends of the valley.
fn skyline(bearing: F64, range: F64) -> F64 {
  bumps = 0.024 * (bearing * 5.0 + range * 2.1).sin()
    + 0.011 * (bearing * 11.0 + range * 4.0).sin()
    + 0.003 * (bearing * 29.0 + range).sin()
  0.15 - range * 0.03 - 0.035 * (bearing * 2.0).cos() + bumps
}
