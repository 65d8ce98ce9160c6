// Puts a whole view together, from the back to the front.
import browser
import ../geometry { Point, Span, Spot }
import ../village/figure { Figure }
import ../village/structure { Structure }
import ../village/valley { on_ground, road_y, street_at, street_spacing }
import ../village/village { Village, garden_line }
import ./color { Era, rgb }
import ./face { Air, Face }
import ./figures { paint_figure }
import ./fittings { open_door_faces }
import ./ground { paint_hole, paint_meadow, paint_mud }
import ./land { Land, paint_water }
import ./lens { Lens, Pen }
import ./mist { Mist }
import ./model { Model }
import ./sky { paint_sky }

type Body = solid(Model) | flat(Figure)

fn Body.paint(self, pen: Pen, lens: Lens, air: Air) {
  match self {
    :solid(model) => model.paint(pen, lens, air)
    :flat(figure) => paint_figure(pen, lens, air, figure)
  }
}

// Something that stands on the ground. `row` and `frontage` are the y and x that it takes up.
data Prop { body: Body, foot: Point, top: F64, radius: F64, row: Span, frontage: Span }

fn Prop.is_in(self, mist: Mist) -> Bool { mist.swallows(@foot.xy(), @frontage.length() / 2.0) }

// What's laid over her house when its door is open. `house` is the position of that prop.
data OpenDoor { house: Int, faces: List<Face> }

// What the player has brought to a view. A print has none of it.
pub data Touches { mist: Mist? = none, holes: List<Spot> = [], is_door_open: Bool = false }

// The structures come first among the props, in the village's own order. A ruin has no door.
pub type Scene { era: Era, land: Land, props: List<Prop>, her_door: OpenDoor? }

pub fn Scene.new(village: Village, era: Era) -> Scene {
  props = village.structures.map(structure_prop) + village.figures.map(figure_prop)
  her_door: OpenDoor? = match era {
    :past => OpenDoor { house: village.home_index(), faces: open_door_faces(village.home()) }
    :present => none
  }

  Scene { era, land: Land(), props, her_door }
}

fn structure_prop(structure: Structure) -> Prop {
  (kind, middle) = (structure.kind, structure.axes.origin)
  Prop {
    body: :solid(Model(structure)),
    foot: on_ground(middle),
    top: structure.floor + kind.eaves + kind.rise + 1.0,
    radius: structure.radius() + 2.0,
    row: row_at(middle),
    frontage: Span.around(middle.x, kind.length),
  }
}

fn figure_prop(figure: Figure) -> Prop {
  foot = on_ground(figure.spot)
  Prop {
    body: :flat(figure),
    foot,
    top: foot.z + figure.look.height,
    radius: figure.look.height,
    row: row_at(figure.spot),
    frontage: Span.around(foot.x, 0.0),
  }
}

// A street has three rows: its houses, their garden walls, and the open ground round the road.
fn row_at(spot: Spot) -> Span {
  gardens = Span.around(road_y(street_at(spot)) - garden_line, 0.6)
  houses = Span(gardens.from - 12.0, gardens.from)
  open = Span(gardens.to, houses.from + F64(street_spacing))
  [open, gardens, houses].first_where(row => row.has(spot.y)) else Span.around(spot.y, 0.0)
}

pub fn Scene.paint(self, pen: Pen, lens: Lens, water: F64, touches: Touches = Touches {}) {
  palette = @era.palette()
  shown = @far_to_near(lens, water)
  paint_sky(pen, lens, palette)
  @land.paint(pen, lens, @era)
  match @era {
    :past => paint_meadow(pen, lens)
    :present => paint_mud(pen, lens)
  }

  for hole in touches.holes { paint_hole(pen, lens, hole) }
  @paint_shadows(pen, lens, water)
  paint_water(pen, lens, @era, water, () => {
    for i in shown {
      prop = @props[i]
      if prop.foot.z > water + 0.8 { continue }

      // The added distance leaves out the detail.
      air = Air {
        distance: 100.0,
        haze: palette.water.mix(palette.haze, 0.2),
        haziness: 0.62,
        water,
      }

      prop.body.paint(pen, lens.reflected_in(water), air)
    }
  })

  // Any mist goes over the props that it has swallowed, and under the rest.
  swallowed = shown.filter(i => touches.mist is some(mist) and @props[i].is_in(mist))
  @paint_props(pen, lens, water, swallowed, touches)
  if touches.mist is some(mist) { mist.paint(pen, lens) }
  @paint_props(pen, lens, water, shown.filter(i => not swallowed.has(i)), touches)
}

fn Scene.paint_props(self, pen: Pen, lens: Lens, water: F64, shown: [Int], touches: Touches) {
  haze = @era.palette().haze
  for i in shown {
    distance = (@props[i].foot - lens.eye).length()
    air = Air { distance, haze, haziness: distance / (distance + 380.0), water }
    @props[i].body.paint(pen, lens, air)
    if touches.is_door_open and @her_door is some(door) and door.house == i {
      for face in door.faces { face.paint(pen, lens, air) }
    }
  }
}

// The props that may show. A line of sight crosses the rows in order, and then the things in a row.
fn Scene.far_to_near(self, lens: Lens, water: F64) -> List<Int> {
  var shown = List<Int>()
  for i, prop in @props {
    if prop.top > water and lens.may_show(prop.foot, prop.radius) { shown.push(i) }
  }

  shown.sorted_by(i => (-@props[i].row.gap(lens.eye.y), -@props[i].frontage.gap(lens.eye.x)))
}

fn Scene.paint_shadows(self, pen: Pen, lens: Lens, water: F64) {
  range = 90.0
  for prop in @props {
    :solid(model) = prop.body else continue
    distance = (prop.foot - lens.eye).length()
    reach = prop.radius + 2.0 * (prop.top - prop.foot.z)
    if distance > range or prop.foot.z < water - 0.3 or not lens.may_show(prop.foot, reach) {
      continue
    }

    pen.fill_style = rgb(0x2a2440).css(opacity: 0.3 * min(1.0, 3.0 * (1.0 - distance / range)))
    pen.begin_path()
    for polygon in model.shadow { lens.trace(pen, polygon) }
    pen.fill()
  }
}
