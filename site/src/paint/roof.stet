import browser
import vectors { vec3 }
import ../geometry { Point }
import ../village/structure { Structure, wall_thickness }
import ./color { Color, one_of, rgb, scatter }
import ./face { Face }
import ./lens { Lens, Pen, add_oval }

pub fn roof_planes(structure: Structure) -> List<Face> {
  color = one_of([0x555b66, 0x6b6459, 0x8f5a44], structure.variety)
  match structure.kind.form {
    :gabled => [-1.0, 1.0].map(side => pitch(structure, side, color))
    :spired => spire(structure, color)
    :open_topped | :single_wall => []
  }
}

// The roof sits between the gables, and juts out a little over the other walls.
fn pitch(structure: Structure, side: F64, color: Color) -> Face {
  kind = structure.kind
  ridge = structure.floor + kind.eaves + kind.rise
  corners = [(1.0, 1.06), (-1.0, 1.06), (-1.0, 0.0), (1.0, 0.0)].map(
    ((x, down)) => structure.axes.point(
      side * x * (kind.length / 2.0 - wall_thickness),
      side * down * kind.depth / 2.0,
      ridge - down * kind.rise,
    )
  )
  Face.flat(corners, color)
}

fn spire(structure: Structure, color: Color) -> List<Face> {
  eaves = structure.floor + structure.kind.eaves
  tip = structure.axes.point(0.0, 0.0, eaves + structure.kind.rise)
  structure.walls.map(
    wall => Face.flat(
      [
        wall.on_face(-structure.kind.depth / 2.0, eaves),
        wall.on_face(structure.kind.depth / 2.0, eaves),
        tip,
      ],
      color,
    )
  )
}

// A scattering of lighter and darker slates, to lay over one plane of a roof.
pub fn slates(plane: Face, pattern: Int) -> List<Face> {
  (rows, columns) = (11, 16)
  var tones =
    [0.84, 1.16].map(tone => Face { ..plane, color: plane.color * tone, polygons: [], range: 70.0 })
  for row in 0..rows {
    for column in 0..columns - row % 2 {
      tone = (scatter(row, column, pattern) * 3.5).to_int_clamped(0, 3)
      if tone >= tones.size { continue }
      left = F64(column) + F64(row % 2) / 2.0
      tones[tone].polygons.push(
        [(0.0, 0.0), (0.94, 0.0), (0.94, 0.86), (0.0, 0.86)].map(
          ((x, y)) => on_plane(
            plane.polygons[0],
            (left + x) / F64(columns),
            (F64(row) + y) / F64(rows),
          )
        )
      )
    }
  }

  tones
}

fn on_plane(corners: [Point], along: F64, up: F64) -> Point {
  corners[0].mix(corners[1], along).mix(corners[corners.size - 1].mix(corners[2], along), up)
}

pub fn smoking_chimneys(structure: Structure) -> List<Point> {
  kind = structure.kind
  if structure.is_ruined or not (kind.has_chimneys() or kind == :chimney) { return [] }
  gable = structure.walls[1 + structure.variety % 2 * 2]
  [gable.axes.point(0.0, 0.0, structure.floor + kind.eaves + kind.rise + 0.9)]
}

pub fn paint_smoke(pen: Pen, lens: Lens, chimney: Point) {
  pen.fill_style = "#ffffff26"
  for puff in 0..14 {
    age = F64(puff) / 4.0
    middle = chimney + vec3(0.22 * age * age + 0.1 * (age * 3.0).sin(), 0.0, age)
    if not (2.0 < lens.depth(middle) < 120.0) { return }
    radius = (0.16 + 0.2 * age) * lens.focal / lens.depth(middle)
    pen.begin_path()
    add_oval(pen, lens.project(middle), radius, radius)
    pen.fill()
  }
}
