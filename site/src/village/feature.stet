// Features are the corners that someone could pick out, both in a photograph and in a ruin.
import ../geometry { Axes, Point, Span, Spot }
import ./designs { Kind }
import ./structure { Structure }
import ./valley { ground_height }
import ./village { Village }
import ./wall { Filling, Wall }

pub data Feature { name: Text, at: Point }

pub fn features_of(structure: Structure) -> List<Feature> {
  var features = List<Feature>()
  for side, wall in structure.walls {
    // A building's outer corners all belong to its end walls.
    if structure.kind.form == :single_wall or side % 2 == 1 {
      features.append(outline_corners(wall, structure.kind))
    }

    features.append(opening_corners(wall))
  }

  features
}

fn outline_corners(wall: Wall, kind: Kind) -> List<Feature> {
  corners = wall.outline.flat_map(edge => [(edge.span.from, edge.left), (edge.span.to, edge.right)])
  corners.filter_map(((x, height)) => Feature {
    name: try outline_name(kind, height),
    at: wall.on_face(x, wall.floor + height),
  })
}

// Returns none for a corner that's too slight to notice.
fn outline_name(kind: Kind, height: F64) -> Str? {
  ridge = kind.eaves + kind.rise
  match kind {
    :garden_wall => if height > ridge { "gatepost" } else { none }
    :cross | :tower | :chimney | :bridge => kind.name
    _ if height > ridge + 0.1 => "chimney"
    _ if height > ridge - 0.1 => "gable"
    _ if height < kind.eaves + 0.1 => "eaves"
    else => none
  }
}

fn opening_corners(wall: Wall) -> List<Feature> {
  wall.openings.flat_map(opening => {
    (left, right) = (opening.span.from, opening.span.to)
    var corners: List<(F64, F64)> = [(left, opening.sill), (right, opening.sill)]
    if opening.rise > 0.0 {
      corners.push((opening.span.middle(), opening.head + opening.rise))
    } else {
      corners.extend([(left, opening.head), (right, opening.head)])
    }

    name = opening_name(opening.filling)
    corners.map(((x, height)) => Feature { name, at: wall.on_face(x, wall.floor + height) })
  })
}

table opening_name(filling: Filling) -> Str {
  :door    => "doorway"
  :window  => "window"
  :louvers => "belfry"
  :air     => "stonework"
}

// A corner that was only made when a wall broke isn't in any photograph, so it hasn't survived.
pub fn Feature.survives(self, whole: Village, ruins: Village) -> Bool {
  @stands_in(ruins) and @stands_in(whole)
}

// Whether the stone has a corner here that isn't buried.
fn Feature.stands_in(self, village: Village) -> Bool {
  village.structures.any(
    structure => structure.stands_on(@at.xy(), margin: 0.01)
      and @at.z > ground_height(@at.xy()) + structure.silt_depth
      and structure.walls.any(wall => wall.has_corner(@at))
  )
}

// Whether nothing in the village stands between the eye and this feature.
pub fn Feature.is_seen_from(self, eye: Point, village: Village) -> Bool {
  is_in_sight(@at, eye, village, clearance: 0.12)
}

// Only claims use this, so that a slip in the code that they check can't change it too.
pub spec fn Feature.is_seen_then_and_now(self, eye: Point, whole: Village, ruins: Village) -> Bool {
  @is_seen_from(eye, whole) and @is_seen_from(eye, ruins)
}

// Anything within `clearance` of the target is taken to be part of it.
pub fn is_in_sight(target: Point, eye: Point, village: Village, clearance: F64) -> Bool {
  line = SightLine(target, eye, clearance)
  not line.meets_stone(village)
    and not village.figures.any(
      figure => line.meets(figure.spot, figure.look.width, point => figure.contains(point))
    )
}

// This leaves out the figures, which the player can walk through.
pub fn is_walled_off(target: Point, eye: Point, village: Village) -> Bool {
  SightLine(target, eye, 0.0).meets_stone(village)
}

// `way` goes one meter across the ground.
data SightLine { start: Point, way: Point, stretch: Span }

fn SightLine.new(target: Point, eye: Point, clearance: F64) -> SightLine {
  length = (eye - target).xy().length()
  SightLine { start: target, way: (eye - target) / length, stretch: Span(clearance, length) }
}

fn SightLine.meets_stone(self, village: Village) -> Bool {
  village.structures.any(
    structure => @meets(
      structure.axes.origin,
      structure.radius(),
      point => structure.contains(point),
    )
  )
}

// Tries points a hand's width apart, on the part of the line that passes a circle.
fn SightLine.meets(self, middle: Spot, radius: F64, is_solid: fn(Point) -> Bool) -> Bool {
  nearest = Axes { origin: @start.xy(), along: @way.xy() }.local(middle)
  if nearest.y.abs() > radius { return false }
  var distance = max(@stretch.from, nearest.x - radius)
  while distance < min(@stretch.to, nearest.x + radius) {
    if is_solid(@start + @way * distance) { return true }
    distance += 0.1
  }

  false
}
