// Perspective on a 2D canvas. A Lens is the camera, with the canvas reaching past its frame.
import browser
import math { tau }
import vectors { vec2, vec3 }
import ../geometry { Point, Spot }
import ../rules/camera { Pose, focal_length, frame_height, frame_width, horizon }
import ../village/valley { ground_height }

pub type Pen = CanvasRenderingContext2D
pub type Polygon = List<Point>

// Anything closer to the eye than this is cut away.
pub const near = 0.15

// The canvas's size, and where the photograph's frame is on it.
pub data Layout { width: F64, height: F64, left: F64, top: F64, scale: F64 }

pub const frame_only = Layout {
  width: F64(frame_width),
  height: F64(frame_height),
  left: 0.0,
  top: 0.0,
  scale: 1.0,
}

// Leaves room for the panels, which are beside the frame in a wide window and below it otherwise.
pub fn Layout.of_window(width: F64, height: F64) -> Layout {
  is_wide = width > height
  room = if is_wide { max(width * 0.5, width - 560.0) } else { width - 28.0 }
  headroom = height * if is_wide { 0.6 } else { 0.4 }
  scale = max(0.1, min(room / F64(frame_width), headroom / F64(frame_height)))
  middle = height * if is_wide { 0.45 } else { 0.33 }
  left = (width - F64(frame_width) * scale) / 2.0
  Layout { width, height, left, top: middle - F64(frame_height) * scale / 2.0, scale }
}

// `center` is where the canvas shows what's straight ahead, and `up` is -1 in a reflection.
pub data Lens {
  eye: Point,
  forward: Spot,
  heading: F64,
  width: F64,
  height: F64,
  center: Spot,
  focal: F64,
  up: F64 = 1.0,
}

pub fn Lens.new(pose: Pose, layout: Layout) -> Lens {
  Lens {
    eye: pose.eye(),
    forward: pose.forward(),
    heading: pose.heading,
    width: layout.width,
    height: layout.height,
    center: vec2(layout.left, layout.top) + vec2(F64(frame_width / 2), F64(horizon)) * layout.scale,
    focal: F64(focal_length) * layout.scale,
  }
}

pub fn Lens.reflected_in(self, water: F64) -> Lens {
  Lens { ..self, eye: vec3(@eye.x, @eye.y, 2.0 * water - @eye.z), up: -1.0 }
}

pub fn Lens.depth(self, point: Point) -> F64 {
  (point.x - @eye.x) * @forward.x + (point.y - @eye.y) * @forward.y
}

fn Lens.aside(self, point: Point) -> F64 {
  (point.x - @eye.x) * @forward.y - (point.y - @eye.y) * @forward.x
}

// Where a point that's in front of the eye is on the canvas.
pub fn Lens.project(self, point: Point) -> Spot {
  scale = @focal / @depth(point)
  vec2(@center.x + @aside(point) * scale, @center.y - (point.z - @eye.z) * scale * @up)
}

// Whether anything within `radius` of this point could be between the canvas's sides.
pub fn Lens.may_show(self, point: Point, radius: F64) -> Bool {
  spread = @center.x / @focal
  @aside(point).abs() < @depth(point) * spread + radius * (1.0 + spread)
}

// The ground that shows at this place on the canvas, if there's any within a short walk.
pub fn Lens.ground_under(self, place: Spot) -> Spot? {
  offset = (place - @center) / @focal
  way = vec3(@forward.x + @forward.y * offset.x, @forward.y - @forward.x * offset.x, -offset.y)
  for step in 1..400 {
    point = @eye + way * (F64(step) / 10.0)
    if point.z <= ground_height(point.xy()) { return point.xy() }
  }

  none
}

// Adds the part of a polygon that's in front of the eye to the pen's path.
pub fn Lens.trace(self, pen: Pen, polygon: [Point]) {
  var previous = polygon.last() else return
  var has_begun = false
  for point in polygon {
    (from, to) = (@depth(previous), @depth(point))
    if (from < near) != (to < near) {
      @reach(pen, previous.mix(point, (near - from) / (to - from)), edit has_begun)
    }

    if to >= near { @reach(pen, point, edit has_begun) }
    previous = point
  }
}

fn Lens.reach(self, pen: Pen, point: Point, edit has_begun: Bool) {
  place = @project(point)
  if has_begun { pen.line_to(place.x, place.y) } else { pen.move_to(place.x, place.y) }
  has_begun = true
}

pub fn Lens.fill(self, pen: Pen, polygon: [Point]) {
  pen.begin_path()
  @trace(pen, polygon)
  pen.fill()
}

pub fn vertical_gradient(pen: Pen, top: F64, bottom: F64, colors: [Text]) -> CanvasGradient {
  gradient = pen.create_linear_gradient(0, top, 0, bottom)
  for i, color in colors {
    gradient.add_color_stop(F64(i) / F64(colors.size - 1), color)
  }

  gradient
}

pub fn add_oval(pen: Pen, middle: Spot, half_width: F64, half_height: F64) {
  pen.move_to(middle.x + half_width, middle.y)
  pen.ellipse(middle.x, middle.y, half_width, half_height, 0, 0, tau)
}

// Visits the cells of a grid on the ground that are in view, and within `reach` cells of the eye.
pub fn Lens.each_cell(self, spacing: F64, reach: Int, visit: fn(Int, Int)) {
  (x, y) =
    ((@eye.x / spacing).to_int_clamped(-9999, 9999), (@eye.y / spacing).to_int_clamped(-9999, 9999))
  for row in y - reach..=y + reach {
    for column in x - reach..=x + reach {
      if @may_show(vec3(F64(column) * spacing, F64(row) * spacing, 0.0), spacing * 1.5) {
        visit(column, row)
      }
    }
  }
}
