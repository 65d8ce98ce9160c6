// Turns a view of the past into a print that has spent a lifetime in a tin.
import browser
import ../rules/camera { Pose, frame_height, frame_width }
import ../rules/water { meters, river_level }
import ./color { scatter }
import ./lens { Layout, Lens, Pen, frame_only }
import ./scene { Scene }

pub fn make_print(past: Scene, viewpoint: Pose, pattern: Int) -> HTMLCanvasElement {
  paper = document.create_element("canvas")
  paper.width = frame_width
  paper.height = frame_height

  // This keeps the paper in ordinary memory, where a graphics reset doesn't wipe it.
  pen = paper.get_context("2d", will_read_frequently: true) else return paper
  past.paint(pen, Lens(viewpoint, frame_only), meters(river_level))
  add_wear(pen, pattern)
  wash(pen, :color, "#857259")
  wash(pen, :multiply, "#fff0d4")
  paper
}

fn wash(pen: Pen, blend: GlobalCompositeOperation, color: Str) {
  pen.global_composite_operation = blend
  pen.fill_style = color
  pen.fill_rect(0, 0, frame_width, frame_height)
}

// Dark corners, specks and a crease.
fn add_wear(pen: Pen, pattern: Int) {
  Layout { width, height, .. } = frame_only
  (x, y) = (width / 2.0, height / 2.0)
  corners = pen.create_radial_gradient(x, y, y * 0.8, x, y, x * 1.3)
  corners.add_color_stop(0, "#20100000")
  corners.add_color_stop(1, "#20100070")
  pen.fill_style = corners
  pen.fill_rect(0, 0, width, height)

  for layer, color in ["#ffffff30", "#0000001c"] {
    pen.fill_style = color
    for speck in 0..1200 {
      size = 1.0 + 3.0 * scatter(speck, layer, 9).powi(12)
      pen.fill_rect(
        width * scatter(speck, pattern, layer),
        height * scatter(pattern, speck, layer + 2),
        size,
        size,
      )
    }
  }

  pen.stroke_style = "#ffffff40"
  pen.line_width = 1.5
  pen.begin_path()
  pen.move_to(width * scatter(pattern, 1), 0)
  pen.line_to(width * F64(pattern % 2), height * 0.6 * scatter(pattern, 2))
  pen.stroke()
}
