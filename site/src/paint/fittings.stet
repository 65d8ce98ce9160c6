// Doors, windows, flowers and signs, none of which outlasted the water.
import browser
import ../geometry { Point, Span }
import ../village/structure { Structure }
import ../village/wall { Opening, Wall }
import ./color { Color, one_of, rgb, scatter }
import ./face { Face }
import ./lens { Lens, Pen, Polygon }
import ./masonry { normal_of, on_side, panel }

fn woodwork(variety: Size) -> Color { one_of([0x2f5d46, 0x8a3430, 0x35557a, 0x5a4030], variety) }

fn on_wall(wall: Wall, color: Color, take polygons: List<Polygon>, range: F64 = 400.0) -> Face {
  Face { normal: normal_of(wall, :outer), color, polygons, range }
}

pub fn fitting_faces(wall: Wall, variety: Size) -> List<Face> {
  var faces = List<Face>()
  for opening in wall.openings {
    whole: List<Polygon> = [outline(wall, opening)]
    match opening.filling {
      :door => {
        faces.push(on_wall(wall, woodwork(variety), whole))
        faces.push(bars(wall, opening, 0.24, 9.0, woodwork(variety) * 0.7))
      }
      :louvers => {
        faces.push(on_wall(wall, rgb(0x201c1c), whole))
        faces.push(bars(wall, opening, 9.0, 0.2, rgb(0x8a7a66)))
      }
      :window => {
        faces.push(on_wall(wall, rgb(0x26323f), whole))
        faces.push(bars(wall, opening, 0.45, 0.4, rgb(0xf2eee2)))
        if opening.sill < 1.0 { faces.append(window_box(wall, opening, variety)) }
      }
      :air => {}
    }
  }

  faces
}

fn outline(wall: Wall, opening: Opening) -> Polygon {
  Span { from, to } = opening.span
  var corners = opening.lintel().map(edge => (edge.span.from, edge.left))
  corners.extend([(to, opening.head), (to, opening.sill), (from, opening.sill)])
  on_side(wall, :outer, corners.map(((x, height)) => (x, wall.floor + height)))
}

// These are laid over a shut door. They show a lit room, with the door swung back into it.
pub fn open_door_faces(house: Structure) -> List<Face> {
  wall = house.front()
  door = wall.openings.first_where(it => it.filling == :door) else panic("a house has no door")
  shapes: List<(Color, List<(F64, F64)>)> = [
    (rgb(0xc8ac7c), [(0.0, 0.0), (1.0, 0.0), (1.0, 1.0), (0.0, 1.0)]),
    (rgb(0x8a6648), [(0.0, 0.0), (1.0, 0.0), (1.0, 0.4), (0.0, 0.4)]),
    (rgb(0x5a4030), [(0.48, 0.4), (0.92, 0.4), (0.92, 0.64), (0.48, 0.64)]),
    (rgb(0x201c1c), [(0.56, 0.4), (0.84, 0.4), (0.84, 0.58), (0.56, 0.58)]),
    (rgb(0xf08a2c), [(0.6, 0.41), (0.8, 0.41), (0.75, 0.5), (0.71, 0.46), (0.67, 0.53)]),
    (rgb(0x8a3430), [(0.38, 0.26), (0.98, 0.26), (0.9, 0.37), (0.5, 0.37)]),
    (woodwork(house.variety) * 0.7, [(0.0, 0.0), (0.24, 0.2), (0.24, 0.92), (0.0, 1.0)]),
  ]

  shapes.map(((color, corners)) => {
    placed = corners.map(((x, z)) => (door.span.at(x), wall.floor + door.head * z))
    on_wall(wall, color, [on_side(wall, :outer, placed)])
  })
}

// A frame, and bars that divide it into panes or planks of about this size.
fn bars(wall: Wall, opening: Opening, pane_width: F64, pane_height: F64, color: Color) -> Face {
  height = Span(wall.floor + opening.sill, wall.floor + opening.head)
  uprights = dividers(opening.span, pane_width).map(bar => panel(wall, :outer, bar, height))
  rails = dividers(height, pane_height).map(bar => panel(wall, :outer, opening.span, bar))
  on_wall(wall, color, uprights + rails, range: 70.0)
}

fn dividers(span: Span, spacing: F64) -> List<Span> {
  count = (span.length() / spacing).round().to_int_clamped(1, 20)
  List.filled_by(
    count + 1,
    i => Span.around(span.at(F64(i) / F64(count)), if i % count == 0 { 0.08 } else { 0.035 }),
  )
}

fn window_box(wall: Wall, opening: Opening, variety: Size) -> List<Face> {
  petals = one_of([0xe0434a, 0xf08fb0, 0xf5cf4e], variety)
  [(rgb(0x3c6b35), 0.15), (petals, 0.06)].map(((color, size)) => {
    sprigs = List.filled_by(14, i => {
      (x, z) = (
        opening.span.at(F64(i) / 13.0),
        wall.floor + opening.sill + 0.2 * scatter(i, variety) - 0.1,
      )
      on_side(wall, :outer, [(x - size, z), (x, z - size), (x + size, z), (x, z + size)])
    })

    on_wall(wall, color, sprigs, range: 50.0)
  })
}

// A painted board over the front door. `left` and `right` are the middles of its ends.
pub data Sign { words: Text, left: Point, right: Point, board: Face }

const sign_height = 0.5

pub fn sign_of(structure: Structure) -> Sign? {
  words = structure.kind.sign
  if words.is_empty() or structure.is_ruined { return none }
  front = structure.front()
  (width, z) = (Span.around(0.0, 0.5 + 0.26 * F64(words.size)), front.floor + 2.85)
  board = panel(front, :outer, width, Span.around(z, sign_height))
  Sign {
    words,
    left: front.on_face(width.from, z),
    right: front.on_face(width.to, z),
    board: on_wall(front, woodwork(structure.variety), [board]),
  }
}

// A canvas can't draw text in perspective, so each letter is placed and skewed by itself.
pub fn Sign.paint_words(self, pen: Pen, lens: Lens) {
  is_legible = [@left, @right].all(end => 0.5 < lens.depth(end) < 70.0)
  if not is_legible or lens.up < 0.0 or @board.normal.dot(lens.eye - @left) <= 0.0 { return }
  font_size = 40.0
  pen.font = "bold {font_size}px Georgia, serif"
  pen.text_align = :center
  pen.fill_style = "#f6ecd0"
  advance = (@right - @left) / F64(@words.size + 2)
  for i in 0..@words.size {
    from = @left + advance * F64(i + 1)
    start = lens.project(from)
    across = (lens.project(from + advance) - start) / (font_size * 0.75)
    pen.save()
    pen.transform(
      across.x,
      across.y,
      0,
      0.8 * sign_height * lens.focal / lens.depth(from) / font_size,
      start.x,
      start.y,
    )
    pen.fill_text(@words[i..i + 1], font_size * 0.375, font_size * 0.34)
    pen.restore()
  }
}
