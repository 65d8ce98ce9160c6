// One game: which village it's in, how far the water has fallen, and where the player is.
import ../geometry { Spot }
import ../village/valley { Street, street_at }
import ../village/village { Village }
import ./camera { Pose }
import ./door { view_of_the_hearth }
import ./picture { Picture }
import ./progress { Dig, Progress, Trip }
import ./walker { Move, Walker, arrival, crossing }
import ./walking { has_room }
import ./water { is_dry }
import ./world { PictureId, World, picture_count }

pub type Visit {
  pub readonly village: u32,
  pub readonly progress: Progress,
  pub readonly walker: Walker,
}
  // The player is never in the water.
  claim is_dry(@walker.pose.spot, @progress.level())

// The water can be higher only in a later village, and there's no way back to an earlier one.
pub spec fn Visit.carries_on_from(self, earlier: Visit) -> Bool {
  @village > earlier.village
    or (@village == earlier.village and @progress.carries_on_from(earlier.progress))
}

// `last_pose` is where the player left off, and is used only if it's dry.
pub fn Visit.new(
  village: u32,
  found: [PictureId],
  last_pose: Pose? = none,
  dug: [PictureId] = [],
) -> Visit {
  claim result.village == village and result.progress == Progress(found, dug_ids: dug)
  claim if last_pose is some(pose) and is_dry(pose.spot, result.progress.level()) {
    identical(result.walker.pose, pose)
  }

  progress = Progress(found, dug_ids: dug)
  pose = if last_pose is some(last) and is_dry(last.spot, progress.level()) {
    last
  } else {
    arrival(progress.lowest_earned())
  }

  Visit { village, progress, walker: Walker { pose } }
}

// The street that the player is in. The shore below the lowest earned street counts as part of it.
pub fn Visit.street(self) -> Street { min(street_at(@walker.pose.spot), @progress.lowest_earned()) }

// Takes in what another tab has saved. That tab may be in an earlier village, or a later one.
pub fn Visit.catch_up(edit self, village: u32, found: [PictureId], dug: [PictureId] = []) {
  claim @carries_on_from(old self)
  claim @village == max(old @village, village)
  claim if @village == old @village { @progress.level() == old @progress.level() }
  claim every id in 0..picture_count {
    @progress.has_found(id)
      == ((@village == village and found.has(id))
        or (@village == old @village and (old @progress).has_found(id)))
  }

  claim every id in 0..picture_count {
    @progress.has_dug(id)
      == ((@village == village and dug.has(id))
        or (@village == old @village and (old @progress).has_dug(id)))
  }

  if village > @village { self = Visit(village, []) }
  if village == @village {
    for id in found { @progress.record(id) }
    for id in dug { @progress.record_keepsake(id) }
  }
}

pub fn Visit.try_match(edit self, world: World, id: PictureId) -> Bool {
  @progress.try_match(world, id, @walker.pose)
}

pub fn Visit.dig(edit self, world: World) -> Dig { @progress.dig(world, @walker.pose.spot) }

pub fn Visit.recede(edit self, millimeters: u16) { @progress.recede(millimeters) }

pub fn Visit.walk(edit self, moves: [Move], seconds: F64, among: Village) {
  @walker.advance(moves, seconds, among, @progress.level())
}

// A memory has the village as it was, but the shore is still today's.
pub fn Visit.walk_in_memory(edit self, moves: [Move], seconds: F64, world: World, id: PictureId) {
  spec middle = world.pictures[id].viewpoint.spot
  claim if (old @walker.pose.spot - middle).length() <= 35.0 {
    (@walker.pose.spot - middle).length() <= 35.0
  }

  claim if has_room(old @walker.pose.spot, world.whole) { has_room(@walker.pose.spot, world.whole) }
  claim identical(@progress, old @progress)

  viewpoint = world.pictures[id].viewpoint
  @walker.advance(moves, seconds, world.whole, @progress.level(), memory: viewpoint.spot)
}

// A memory opens only once the water has left its street.
pub fn Visit.leave_memory(edit self, picture: Picture) {
  claim if old @progress.has_uncovered(picture.street) {
    identical(@walker, Walker { pose: picture.viewpoint })
  }

  if @progress.has_uncovered(picture.street) { @walker = Walker { pose: picture.viewpoint } }
}

// Takes the trip that the tin offers for a picture, if there is one. Its street may be earned
// but not yet uncovered, and the trip then stops short of it.
pub fn Visit.travel(edit self, world: World, id: PictureId) -> Trip? {
  spec wanted = world.pictures[id]
  claim result == (old @progress).trip_to(world, id)
  claim if result is none { identical(self, old self) }
  claim if result == :back { identical(@walker, Walker { pose: wanted.viewpoint }) }
  claim if result == :to_its_street {
    identical(@walker, Walker { pose: crossing(@progress.nearest_uncovered(wanted.street)) })
  }

  // The player isn't left in a wall, or in a memory that they haven't earned or can't walk on from.
  claim if result is not none { has_room(@walker.pose.spot, world.ruins) }
  claim if result == :back {
    has_room(@walker.pose.spot, world.whole)
      and (old @progress).has_found(id)
      and @progress.has_uncovered(wanted.street)
  }

  // Nothing is found or dug up for the player, nothing is lost, and the water stays where it is.
  claim @village == old @village and identical(@progress, old @progress)

  trip = try @progress.trip_to(world, id)
  picture = world.pictures[id]
  street = @progress.nearest_uncovered(picture.street)
  @walker = Walker { pose: if trip == :back { picture.viewpoint } else { crossing(street) } }

  trip
}

// Has the player step back from her door, and look in.
pub fn Visit.look_in(edit self, whole: Village) {
  claim if has_room(old @walker.pose.spot, whole) { has_room(@walker.pose.spot, whole) }

  pose = view_of_the_hearth(whole)
  if is_dry(pose.spot, @progress.level()) and has_room(pose.spot, whole) {
    @walker = Walker { pose }
  }
}

pub fn Visit.ease_toward(edit self, pose: Pose, share: F64) {
  @walker.ease_toward(pose, share, @progress.level())
}

pub fn Visit.turn(edit self, radians: F64) { @walker.pose.heading += radians }
pub fn Visit.head_for(edit self, goal: Spot) { @walker.goal = goal }
pub fn Visit.stand_still(edit self) { @walker = Walker { pose: @walker.pose } }

// Moves the player to the lane if they're inside a wall, or shut in a building.
pub fn Visit.step_clear(edit self, among: Village) {
  claim if has_room(old @walker.pose.spot, among) { identical(self, old self) }

  if has_room(@walker.pose.spot, among) { return }

  // Their own street may not be uncovered yet, but the top one always is.
  street = if @progress.has_uncovered(@street()) { @street() } else { 0 }
  @walker = Walker { pose: arrival(street) }
}
