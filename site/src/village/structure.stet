// Anything that's built of stone.
import math { pi }
import vectors { vec2 }
import ../geometry { Axes, Point, Spot }
import ./designs { Kind }
import ./valley { ground_height }
import ./wall { Edge, Wall }

pub const wall_thickness = 0.45

// A fallen stone.
pub data Block { axes: Axes, size: F64 }

// Its ridge runs along its x axis. `variety` chooses its paint and the pattern of its stones.
pub data Structure {
  kind: Kind,
  axes: Axes,
  floor: F64,
  variety: Size,
  walls: List<Wall> = [],
  is_ruined: Bool = false,
  silt_depth: F64 = 0.0,
  rubble: List<Block> = [],
}

pub fn Structure.new(kind: Kind, middle: Spot, angle: F64, variety: Size) -> Structure {
  axes = Axes(middle, angle)
  if kind.form == :single_wall {
    floor = ground_height(middle)
    return Structure { kind, axes, floor, variety, walls: [single_wall(kind, axes, floor)] }
  }

  // A building's floor is level with the ground on its uphill side, where the road is.
  floor = ground_height(middle + vec2(0.0, kind.depth / 2.0))
  walls = List.filled_by(
    4,
    side => side_wall(kind, Axes(middle, angle + F64(side) * pi / 2.0), floor, side % 2 == 1),
  )
  Structure { kind, axes, floor, variety, walls }
}

fn single_wall(kind: Kind, axes: Axes, floor: F64) -> Wall {
  (outline, openings) = (kind.single_outline(), kind.front_openings())
  Wall { axes, thickness: kind.depth, floor, outline, openings }.built()
}

// The end walls are the building's full depth, and the other two fit between them.
fn side_wall(kind: Kind, facing: Axes, floor: F64, is_end: Bool) -> Wall {
  half = kind.length / 2.0 - wall_thickness
  reach = if is_end { kind.length } else { kind.depth }
  Wall {
    axes: Axes { ..facing, origin: facing.spot(0.0, (wall_thickness - reach) / 2.0) },
    thickness: wall_thickness,
    floor,
    outline: if is_end { kind.end_outline() } else { [Edge.level(-half, half, kind.eaves)] },
    openings: if is_end { kind.end_openings() } else { kind.front_openings() },
  }.built()
}

// No wall is farther than this from the middle.
pub fn Structure.radius(self) -> F64 { @kind.length.hypot(@kind.depth) / 2.0 }

// The wall of a building that faces its road.
pub fn Structure.front(self) -> read Wall { @walls[2] }

pub fn Structure.has_roof(self) -> Bool { not @is_ruined and @kind.form is :gabled | :spired }

// Doors last as long as the roof does, and a tower or a chimney has no doorway at all.
pub fn Structure.is_shut(self) -> Bool {
  has_doorway = @walls.any(wall => wall.openings.any(opening => opening.sill <= 0.0))
  @has_roof() or (@kind.form != :single_wall and not has_doorway)
}

pub fn Structure.stands_on(self, spot: Spot, margin: F64 = 0.0) -> Bool {
  local = @axes.local(spot)
  local.x.abs() < @kind.length / 2.0 + margin and local.y.abs() < @kind.depth / 2.0 + margin
}

// Whether this point would block a view. Nobody can see through a building that has its roof.
pub fn Structure.contains(self, point: Point) -> Bool {
  if not @stands_on(point.xy()) { return false }
  pitch = 1.0 - @axes.local(point.xy()).y.abs() / (@kind.depth / 2.0)
  is_indoors = @has_roof() and point.z < @floor + @kind.eaves + @kind.rise * pitch
  is_indoors or @walls.any(wall => wall.contains(point))
}
