import ../geometry { Spot }
import ../village/designs { Kind }
import ../village/structure { Structure }

// A point's place in the plane of a wall.
fn in_plane(point: Point, wall: Wall) -> Spot { vec2(wall.axes.local(point.xy()).x, point.z) }

// How far along a ray it is to the front of a face, if the ray meets it.
fn reach_to(face: Face, wall: Wall, eye: Spot, way: Spot) -> F64? {
  if way.dot(vec2(face.normal.xy().dot(wall.axes.along), face.normal.z)) >= 0.0 { return none }
  reaches = face.polygons.filter_map(polygon => {
    from = in_plane(polygon[0], wall)
    edge = in_plane(polygon[1], wall) - from
    share = (from - eye).cross(way) / way.cross(edge)
    if 0.0 <= share <= 1.0 { (from - eye).cross(edge) / way.cross(edge) } else { none }
  })

  reaches.min()
}

test "looking along any wall, a sloping top hides what's behind it, and nothing else" {
  set_time_limit(120s)
  for wall in Structure(each(Kind.all), vec2(0.0, 100.0), 0.0, 0).walls {
    faces = edge_faces(wall, rgb(0))
    for x in [-40.0, -12.0, 12.0, 40.0] {
      eye = vec2(x, wall.floor + 1.6)
      for step in 0..200 {
        way = vec2(-x, F64(step) / 10.0 - 1.57)
        met = faces.filter_map(face => (try reach_to(face, wall, eye, way), face.normal.z))
        if met.any(((_, upward)) => 0.0 < upward < 1.0) {
          expect met.last() == met.min_by(it => it.0)
        }
      }
    }
  }
}
