// Lays out the village as it was. One lane winds downhill, and crosses all of the streets.
import math { pi }
import random { Rng }
import vectors { vec2 }
import ../geometry { Span, Spot, mix }
import ./designs { Kind }
import ./figure { Figure, Look }
import ./story { Occasion, occasions }
import ./structure { Structure }
import ./valley { Street, last_street, road_width, road_y, street_at }

// How far below the middle of its road a street's garden walls and house fronts are.
pub const garden_line = 4.4
const building_line = 6.6

const lots_per_street = 4
const narrowest_lot = 6.5

pub data Village { structures: List<Structure> = [], figures: List<Figure> = [] }

// A stretch of a street's frontage that's built on as one, such as a church and its tower.
data Lot { kinds: List<Kind>, occasion: Occasion? = none }

pub fn lane_x(y: F64) -> F64 { 7.0 * (1.0 - (y / 38.0).cos()) - 7.0 }

pub fn is_on_road(spot: Spot, margin: F64 = 0.0) -> Bool {
  min((spot.y - road_y(street_at(spot))).abs(), (spot.x - lane_x(spot.y)).abs())
    < road_width / 2.0 + margin
}

pub fn Village.new(edit rng: Rng) -> Village {
  var village = Village {}
  for street in 0..=last_street { village.add_street(street, edit rng) }
  village.structures.push(Structure(:bridge, vec2(lane_x(0.0), 0.5), pi / 2.0, 0))
  village
}

// The structure that a picture is of. No street has a second one of that kind.
fn Village.subject_index(self, occasion: Occasion) -> Int {
  @structures.find_where(
    it => it.kind == occasion.subject and street_at(it.axes.origin) == occasion.street
  ) else panic("every occasion's subject is built")
}

pub fn Village.subject_of(self, occasion: Occasion) -> read Structure {
  @structures[@subject_index(occasion)]
}

// Gran's own house is in the last picture.
pub fn Village.home_index(self) -> Int { @subject_index(occasions[occasions.size - 1]) }
pub fn Village.home(self) -> read Structure { @structures[@home_index()] }

// A house's door is in the middle of its front.
pub fn Village.front_door(self) -> Spot { @home().front().on_face(0.0, 0.0).xy() }

pub fn Village.sitters_in(self, occasion: Occasion) -> List<Figure> {
  @figures.filter(figure => figure.posed_in == occasion.year)
}

fn lots_in(street: Street, edit rng: Rng) -> List<Lot> {
  pictured = occasions.filter(it => it.street == street)
  var lots = pictured.map(it => Lot { kinds: with_annex(it.subject), occasion: it })
  fillers = [Kind.cottage, Kind.cottage, Kind.house, Kind.house, Kind.barn].filter(
    kind => pictured.all(it => it.subject != kind)
  )
  while lots.size < lots_per_street { lots.push(Lot { kinds: [fillers[rng.below(fillers.size)]] }) }
  rng.shuffle(edit lots)
  lots
}

table with_annex(kind: Kind) -> List<Kind> {
  :church => [:tower, :church]
  :mill   => [:mill, :chimney]
  else    => [kind]
}

// Lots are taken on each side of the lane in turn, working outward.
fn Village.add_street(edit self, street: Street, edit rng: Rng) {
  road = road_y(street)
  lane = lane_x(road - 10.0)
  var reached = [lane - 5.0, lane + 5.0]
  for i, lot in lots_in(street, edit rng) {
    outward = if i % 2 == 0 { -1.0 } else { 1.0 }
    edit x = reached[i % 2]
    frontage = max(narrowest_lot, lot.kinds.sum(kind => kind.length))
    @add_lot(lot, vec2(x + outward * frontage / 2.0, road), outward, edit rng)
    x += outward * frontage

    gap = if rng.chance(0.55) { 5.5 } else { 2.4 }
    if gap > Look.tree.width {
      @add_figure(
        :tree,
        vec2(x + outward * gap / 2.0, road - mix(8.0, 14.0, rng.float())),
        edit rng,
      )
    }

    x += outward * gap
  }

  for look in rng.sample([Look.man, Look.woman, Look.boy, Look.sheep, Look.sheep], 3) {
    @add_figure(
      look,
      vec2(mix(-34.0, 34.0, rng.float()), road + mix(1.0, 7.0, rng.float())),
      edit rng,
    )
  }
}

// `middle` is the spot on the road in front of the lot.
fn Village.add_lot(edit self, lot: Lot, middle: Spot, outward: F64, edit rng: Rng) {
  front = middle.y - building_line - rng.float()
  skew = if lot.kinds.size == 1 { mix(-0.12, 0.12, rng.float()) } else { 0.0 }
  var x = middle.x - outward * lot.kinds.sum(kind => kind.length) / 2.0
  for kind in lot.kinds {
    spot = vec2(x + outward * kind.length / 2.0, front - kind.depth / 2.0)
    angle = skew + if kind == :chapel { pi / 2.0 } else { 0.0 }
    @structures.push(Structure(kind, spot, angle, rng.below(1000)))
    x += outward * kind.length
  }

  if lot.kinds[0] is :cottage | :house | :school | :chapel | :tower | :well {
    @structures.push(Structure(:garden_wall, middle - vec2(0.0, garden_line), pi, rng.below(1000)))
  }

  if lot.occasion is some(occasion) {
    @pose(occasion, middle + vec2(-outward * 2.4, 1.0 - garden_line), edit rng)
  }
}

fn Village.pose(edit self, occasion: Occasion, middle: Spot, edit rng: Rng) {
  var x = middle.x - occasion.sitters.sum(look => look.width) / 2.0
  for look in occasion.sitters {
    spot = vec2(x + look.width / 2.0, middle.y + 0.3 * rng.float())
    @figures.push(Figure { look, spot, variety: rng.below(1000), posed_in: occasion.year })
    x += look.width
  }
}

fn Village.add_figure(edit self, look: Look, spot: Spot, edit rng: Rng) {
  @figures.push(Figure { look, spot, variety: rng.below(1000) })
}
