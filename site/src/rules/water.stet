// The reservoir. Its levels are whole millimeters above the river's bed.
import ../geometry { Point, Spot }
import ../village/valley { Street, ground_height, last_street }

pub const river_level = 330
const drop_per_street = 1440

// The level at which this street is the lowest one that's uncovered.
pub fn level_below(street: Street) -> Int { river_level + (last_street - street) * drop_per_street }

// How many streets below the top one are uncovered, once the water is down to this level.
pub fn streets_uncovered(level: Int) -> Int { (level_below(0) - level) / drop_per_street }

pub proof fn lower_streets_need_lower_water(upper: Street, lower: Street) {
  claim if upper < lower { level_below(lower) < level_below(upper) }
}

pub fn meters(level: Int) -> F64 { F64(level) / 1000.0 }

fn ground_level(spot: Spot) -> Int { (ground_height(spot) * 1000.0).to_int_clamped(0, 1_000_000) }

pub fn is_dry(spot: Spot, level: Int) -> Bool { ground_level(spot) > level }
pub fn is_above_water(point: Point, level: Int) -> Bool { point.z > meters(level) }

pub type Water { pub readonly level: Int }
  claim every method { @level <= old @level }

pub fn Water.new(street: Street) -> Water { Water { level: level_below(street) } }

// Lets the water down by at most `step`, until the street is uncovered.
pub fn Water.fall(edit self, street: Street, step: u16) {
  claim if old @level >= level_below(street) {
    @level == max(level_below(street), old @level - step)
  }

  claim every spot: Spot {
    if is_dry(spot, old @level) { is_dry(spot, @level) }
  }

  goal = level_below(street)
  if @level > goal { @level = max(goal, @level - step) }
}
