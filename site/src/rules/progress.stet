// Which pictures have been found, and how far the water has gone down for them.
import ../geometry { Spot }
import ../village/valley { Street }
import ./camera { Pose }
import ./water { Water, is_dry, level_below }
import ./world { PictureId, World, picture_count }

pub type Progress { found: List<Bool>, water: Water }
  claim @found.size == picture_count
  // The water doesn't run ahead of the player.
  claim @water.level >= level_below(@found.count(it => it))

pub fn Progress.new(found_ids: [PictureId]) -> Progress {
  found = List.filled_by(picture_count, id => found_ids.any(it => it == id))
  Progress { found, water: Water(found.count(it => it)) }
}

pub fn Progress.has_found(self, id: PictureId) -> Bool { @found[id] }
pub fn Progress.found_count(self) -> Int { @found.count(it => it) }
pub fn Progress.is_complete(self) -> Bool { @found_count() == picture_count }
pub fn Progress.level(self) -> Int { @water.level }

pub fn Progress.found_ids(self) -> List<PictureId> {
  var ids = List<PictureId>()
  for id in 0..picture_count {
    if @has_found(id) { ids.push(id) }
  }

  ids
}

// The top street is dry from the start, and each match uncovers one more.
pub fn Progress.lowest_street(self) -> Street { @found_count() }

pub table Standing | label: Str {
  drowned          | "under water"
  waiting          | "to find"
  found            | "found"
}

pub fn Progress.standing(self, world: World, id: PictureId) -> Standing {
  if @has_found(id) { return :found }
  if world.pictures[id].street <= @lowest_street() { :waiting } else { :drowned }
}

// Returns true if the picture is newly found.
pub fn Progress.try_match(edit self, world: World, id: PictureId, pose: Pose) -> Bool {
  claim result == (not old @has_found(id) and world.pictures[id].is_matched(pose))
  claim if result {
    @has_found(id) and @lowest_street() == old @lowest_street() + 1
  }

  claim if not result { identical(self, old self) }
  claim @level() == old @level()

  if @has_found(id) or not world.pictures[id].is_matched(pose) { return false }
  @record(id)
  true
}

// Also takes in what was found in another tab.
pub fn Progress.record(edit self, id: PictureId) {
  claim every other in 0..picture_count {
    @has_found(other) == (other == id or (old self).has_found(other))
  }

  claim @level() == old @level()

  @found[id] = true
}

pub fn Progress.recede(edit self, millimeters: u16) {
  claim @level() == max(level_below(@lowest_street()), old @level() - millimeters)
  claim every spot: Spot {
    if is_dry(spot, old @level()) { is_dry(spot, @level()) }
  }

  claim @found == old @found

  street = @lowest_street()
  @water.fall(street, millimeters)
}

// The first picture that's still to find. Its street is always uncovered, so whatever order the
// pictures are found in, the player is never left with only drowned ones.
pub fn Progress.next_picture(self, world: World) -> PictureId? {
  claim (result is none) == @is_complete()
  claim if result is some(id) {
    @standing(world, id) == :waiting
      and is_dry(world.pictures[id].viewpoint.spot, level_below(@lowest_street()))
  }

  for id in 0..picture_count {
    invariant @found[..id].count(it => it) == id

    if not @has_found(id) { return id }
  }

  none
}
