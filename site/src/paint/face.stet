import browser
import vectors { vec3 }
import ../geometry { Point }
import ./color { Color }
import ./lens { Lens, Pen, Polygon }

// Polygons that face the same way and have one color. Detail fades out toward its `range`.
pub data Face {
  normal: Point,
  color: Color,
  polygons: List<Polygon>,
  opacity: F64 = 1.0,
  range: F64 = 10_000.0,
}

// The polygon's corners run counterclockwise, as seen from its front.
pub fn Face.flat(polygon: [Point], color: Color) -> Face {
  normal = (polygon[1] - polygon[0]).cross(polygon[2] - polygon[1]).normalize_or_zero()
  Face { normal, color, polygons: [polygon] }
}

// The air between the eye and a model, and the height of the water, which hides what's below it.
pub data Air { distance: F64, haze: Color, haziness: F64, water: F64 }

pub fn Air.tint(self, color: Color) -> Color { color.mix(@haze, @haziness) }

pub fn Face.paint(self, pen: Pen, lens: Lens, air: Air) {
  if air.distance >= @range { return }
  var has_begun = false
  for polygon in @polygons {
    if @normal.dot(lens.eye) <= @normal.dot(polygon[0]) { continue }
    if not has_begun { pen.begin_path() }
    has_begun = true
    if polygon.any(point => point.z < air.water) {
      lens.trace(pen, cut_at(polygon, air.water, :above))
    } else {
      lens.trace(pen, polygon)
    }
  }

  if not has_begun { return }
  fade = min(1.0, 3.0 * (1.0 - air.distance / @range))
  pen.fill_style = air.tint(@color.lit(@normal)).css(opacity: @opacity * fade)
  pen.fill()
}

pub type Keep = above | below

// The part of a polygon that's on one side of a height. It may be empty.
pub fn cut_at(polygon: [Point], height: F64, keep: Keep) -> Polygon {
  var kept = List<Point>()
  var previous = polygon.last() else return kept
  for point in polygon {
    if (previous.z < height) != (point.z < height) {
      kept.push(previous.mix(point, (height - previous.z) / (point.z - previous.z)))
    }

    if (point.z < height) == (keep == :below) { kept.push(point) }
    previous = point
  }

  kept
}

test "a gable that's half under water keeps its tip" {
  gable = [vec3(-2.0, 0.0, 0.0), vec3(2.0, 0.0, 0.0), vec3(0.0, 0.0, 2.0)]
  expect cut_at(gable, 1.0, :above) == [vec3(-1.0, 0.0, 1.0), vec3(1.0, 0.0, 1.0), gable[2]]
  expect cut_at(gable, 1.0, :below).size == 4 and cut_at(gable, 3.0, :above).is_empty()
}
