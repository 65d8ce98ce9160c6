// What the water left: banks of silt, and fallen stones.
import vectors { vec3 }
import ../village/structure { Block }
import ../village/valley { ground_height, on_ground }
import ../village/wall { Wall }
import ./color { Color, rgb, scatter }
import ./face { Face }
import ./masonry { Side, normal_of }

// The bank is never deeper than `depth`, so it can't cover a feature that counts as surviving.
pub fn silt_bank(wall: Wall, side: Side, depth: F64, pattern: Int) -> Face {
  outline = List.filled_by(18, i => {
    step = if i < 9 { i } else { 17 - i }
    x = wall.span().at(F64(step) / 8.0)
    heap = if step is 0 | 8 { 0.0 } else { 0.45 + 0.55 * scatter(step, pattern) }
    (out, up) = if i < 9 { (0.0, depth * heap) } else { (depth * heap * 2.0, 0.0) }
    on_ground(wall.axes.spot(x, side.sign * (wall.thickness / 2.0 + out))) + vec3(0.0, 0.0, up)
  })

  normal = (normal_of(wall, side) * 0.15 + vec3(0.0, 0.0, 1.0)).normalize_or_zero()
  Face { normal, color: rgb(0x948570), polygons: [outline], range: 120.0 }
}

pub fn block_faces(block: Block, color: Color) -> List<Face> {
  corners = [(-0.7, -0.45), (0.7, -0.45), (0.7, 0.45), (-0.7, 0.45)]
  size = block.size
  ground = ground_height(block.axes.origin)
  foot = corners.map(((x, y)) => block.axes.point(x * size, y * size, ground))

  // It has sunk into the mud at one end.
  top = corners.map(
    ((x, y)) => block.axes.point(x * size * 0.85, y * size * 0.85, ground + size * (0.42 + 0.2 * x))
  )
  sides =
    List.filled_by(4, i => Face.flat([foot[i], foot[(i + 1) % 4], top[(i + 1) % 4], top[i]], color))
  (sides + [Face.flat(top, color)]).map(face => Face { ..face, range: 45.0 })
}
