// Which pictures have been found, how far the water has gone down for them, and which of their
// keepsakes have been dug up.
//
// A street is *earned* at once, by a match. It's *uncovered* only when the water has left it, which
// is some seconds later, or longer if the player stays in the memory.
import ../geometry { Spot }
import ../village/valley { Street }
import ./camera { Pose }
import ./walking { has_room }
import ./water { Water, is_dry, level_below, streets_uncovered }
import ./world { PictureId, World, picture_count }

pub type Progress { found: List<Bool>, dug: List<Bool>, water: Water }
  claim @found.size == picture_count and @dug.size == picture_count
  // The water doesn't run ahead of the player.
  claim level_below(@found.count(it => it)) <= @water.level <= level_below(0)
  claim every method { @carries_on_from(old self) }

// The water is no higher, every spot that was dry still is, and no find or keepsake is forgotten.
pub spec fn Progress.carries_on_from(self, earlier: Progress) -> Bool {
  @level() <= earlier.level()
    and (every spot: Spot {
      if is_dry(spot, earlier.level()) { is_dry(spot, @level()) }
    })
    and every id in 0..picture_count {
      (if earlier.has_found(id) { @has_found(id) }) and (if earlier.has_dug(id) { @has_dug(id) })
    }
}

pub fn Progress.new(found_ids: [PictureId], dug_ids: [PictureId] = []) -> Progress {
  claim every id in 0..picture_count { result.has_found(id) == found_ids.has(id) }
  claim every id in 0..picture_count { result.has_dug(id) == dug_ids.has(id) }
  claim result.level() == level_below(result.found_count())

  found = List.filled_by(picture_count, id => found_ids.any(it => it == id))
  dug = List.filled_by(picture_count, id => dug_ids.any(it => it == id))
  Progress { found, dug, water: Water(found.count(it => it)) }
}

pub fn Progress.has_found(self, id: PictureId) -> Bool { @found[id] }
pub fn Progress.found_count(self) -> Int { @found.count(it => it) }
pub fn Progress.is_complete(self) -> Bool { @found_count() == picture_count }
pub fn Progress.level(self) -> Int { @water.level }
pub fn Progress.has_dug(self, id: PictureId) -> Bool { @dug[id] }
pub fn Progress.dug_count(self) -> Int { @dug.count(it => it) }

pub fn Progress.found_ids(self) -> List<PictureId> {
  claim every id in 0..picture_count { result.has(id) == @has_found(id) }

  ids_of(@found)
}

pub fn Progress.dug_ids(self) -> List<PictureId> {
  claim every id in 0..picture_count { result.has(id) == @has_dug(id) }

  ids_of(@dug)
}

fn ids_of(flags: [Bool]) -> List<PictureId> {
  proved require flags.size == picture_count
  claim every id in 0..picture_count { result.has(id) == flags[id] }

  var ids = List<PictureId>()
  for id in 0..picture_count {
    if flags[id] { ids.push(id) }
  }

  ids
}

// The top street is earned from the start, and each match earns one more. The water may not have
// left it yet.
pub fn Progress.lowest_earned(self) -> Street {
  claim result == @found.count(it => it)

  @found_count()
}

// This goes by what's earned, so a picture is `drowned` until its street is earned, and may then be
// `waiting` before that street is uncovered.
pub table Standing | label: Str {
  drowned          | "under water"
  waiting          | "to find"
  found            | "found"
}

pub fn Progress.standing(self, world: World, id: PictureId) -> Standing {
  if @has_found(id) { return :found }
  if world.pictures[id].street <= @lowest_earned() { :waiting } else { :drowned }
}

pub table Trip  | label: Str {
  back          | "Go back"
  to_its_street | "Go to its street"
}

// Where the tin offers to take the player. A find from another tab or an edited save may be in a
// street that the water hasn't left.
pub fn Progress.trip_to(self, world: World, id: PictureId) -> Trip? {
  claim (result == :to_its_street) == (@standing(world, id) == :waiting)
  claim (result == :back) == (@has_found(id) and @level() <= level_below(world.pictures[id].street))

  match @standing(world, id) {
    :waiting => :to_its_street
    :found if @has_uncovered(world.pictures[id].street) => :back
    else => none
  }
}

// Whether the water has left this street.
pub fn Progress.has_uncovered(self, street: Street) -> Bool { @level() <= level_below(street) }

// This street if the water has left it, and otherwise the lowest one that it has left.
pub fn Progress.nearest_uncovered(self, street: Street) -> Street {
  claim result <= street and @has_uncovered(result)
  claim result == street or not @has_uncovered(result + 1)

  min(street, streets_uncovered(@level()))
}

// Returns true if the picture is newly found.
pub fn Progress.try_match(edit self, world: World, id: PictureId, pose: Pose) -> Bool {
  spec wanted = world.pictures[id]
  claim result
    == (not old @has_found(id)
      and old @level() <= level_below(wanted.street)
      and wanted.is_matched(pose))
  claim every other in 0..picture_count {
    @has_found(other) == ((result and other == id) or (old self).has_found(other))
  }

  claim if result { @lowest_earned() == old @lowest_earned() + 1 }
  claim if not result { identical(self, old self) }
  claim @level() == old @level() and @dug == old @dug

  // Nobody finds a picture that the album shows as drowned, or whose spot is under water.
  claim if result {
    (old self).standing(world, id) == :waiting and is_dry(wanted.viewpoint.spot, @level())
  }

  picture = world.pictures[id]
  if @has_found(id) or not @has_uncovered(picture.street) or not picture.is_matched(pose) {
    return false
  }

  @record(id)
  true
}

// Also takes in what was found in another tab.
pub fn Progress.record(edit self, id: PictureId) {
  claim every other in 0..picture_count {
    @has_found(other) == (other == id or (old self).has_found(other))
  }

  claim @level() == old @level() and @dug == old @dug

  @found[id] = true
}

// A keepsake can't be dug up before its picture is found, or a second time.
pub fn Progress.is_buried(self, id: PictureId) -> Bool { @has_found(id) and not @has_dug(id) }

// The keepsake to remind the player of, after this picture's memory.
pub fn Progress.next_keepsake(self, after: PictureId) -> PictureId? {
  claim (result is none) == every id in 0..picture_count { not @is_buried(id) }
  claim if result is some(id) { @is_buried(id) }

  if @is_buried(after) { return after }
  for id in 0..picture_count {
    if @is_buried(id) { return id }
  }

  none
}

pub type Dig = keepsake(PictureId) | close | silt

pub fn Progress.dig(edit self, world: World, spot: Spot) -> Dig {
  claim (result is :keepsake(_)) == (old self).has_one_within(1.0, world, spot)
  claim (result is :silt) == not (old self).has_one_within(3.0, world, spot)
  claim if result is :keepsake(id) {
    (old self).has_found(id)
      and not (old self).has_dug(id)
      and (world.keepsakes[id] - spot).length() <= 1.0
  }

  claim every id in 0..picture_count {
    @has_dug(id) == ((old self).has_dug(id) or result == :keepsake(id))
  }

  // If two were ever in reach, it would be the first.
  claim every id in 0..picture_count {
    if (old self).is_buried(id) and (world.keepsakes[id] - spot).length() <= 1.0 {
      result is :keepsake(first) and first <= id
    }
  }

  // Digging never moves the water, now or later.
  claim @level() == old @level() and @found == old @found

  var answer = Dig.silt
  for id in 0..picture_count {
    if not @is_buried(id) { continue }
    distance = (world.keepsakes[id] - spot).length()
    if distance <= 1.0 {
      @record_keepsake(id)
      return :keepsake(id)
    }

    if distance <= 3.0 { answer = :close }
  }

  answer
}

spec fn Progress.has_one_within(self, reach: F64, world: World, spot: Spot) -> Bool {
  any id in 0..picture_count {
    @found[id] and not @dug[id] and (world.keepsakes[id] - spot).length() <= reach
  }
}

// Nobody is left looking for a keepsake that's under water or in a wall, or is refused on its spot.
pub proof fn every_keepsake_can_be_had(progress: Progress, world: World, id: PictureId) {
  spec spot = world.keepsakes[id]
  claim if progress.has_uncovered(world.pictures[id].street) { is_dry(spot, progress.level()) }
  claim has_room(spot, world.whole) and has_room(spot, world.ruins)
  claim 8.0 <= (spot - world.pictures[id].viewpoint.spot).length() <= 30.0
  claim every earlier in 0..id { (world.keepsakes[earlier] - spot).length() > 6.0 }
  claim if progress.is_buried(id) { after_digging(progress, world, spot).has_dug(id) }

  prove (spot - spot).length() <= 1.0
}

spec fn after_digging(progress: Progress, world: World, spot: Spot) -> Progress {
  var later = progress
  _ = later.dig(world, spot)
  later
}

// Also takes in what was dug up in another tab.
pub fn Progress.record_keepsake(edit self, id: PictureId) {
  claim every other in 0..picture_count {
    @has_dug(other) == (other == id or (old self).has_dug(other))
  }

  claim @level() == old @level() and @found == old @found

  @dug[id] = true
}

pub fn Progress.recede(edit self, millimeters: u16) {
  claim @level() == max(level_below(@lowest_earned()), old @level() - millimeters)
  claim every spot: Spot {
    if is_dry(spot, old @level()) { is_dry(spot, @level()) }
  }

  claim @found == old @found and @dug == old @dug

  street = @lowest_earned()
  @water.fall(street, millimeters)
}

// The first picture that's still to find. Its street is always earned, so whatever order the
// pictures are found in, the player is never left with only drowned ones.
pub fn Progress.next_picture(self, world: World) -> PictureId? {
  claim (result is none) == @is_complete()
  claim if result is some(id) {
    @standing(world, id) == :waiting
      and is_dry(world.pictures[id].viewpoint.spot, level_below(@lowest_earned()))
  }

  for id in 0..picture_count {
    invariant @found[..id].count(it => it) == id

    if not @has_found(id) { return id }
  }

  none
}

// The player is never stuck: once the water has fallen, the next picture's own viewpoint is
// accepted.
pub proof fn next_picture_is_accepted(progress: Progress, world: World) {
  claim if progress.next_picture(world) is some(id) {
    is_accepted_after_draining(progress, world, id)
  }
}

spec fn is_accepted_after_draining(progress: Progress, world: World, id: PictureId) -> Bool {
  var later = progress
  later.recede(60_000)
  later.try_match(world, id, world.pictures[id].viewpoint)
}
