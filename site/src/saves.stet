// What the browser keeps between visits.
import json { Json }
import math { tau }
import storage
import ./geometry { Spot }
import ./rules/camera { Pose }
import ./rules/visit { Visit }
import ./rules/world { PictureId, picture_count }

// Villages are numbered in the order that they're played, so a higher number is a later game.
// `dug` has the pictures whose keepsakes have been dug up.
pub data Finds { village: u32 = 1, found: List<PictureId> = [], dug: List<PictureId> = [] }
Finds is Json

data Footprints { village: u32 = 0, x: F64 = 0.0, y: F64 = 0.0, heading: F64 = 0.0 }
Footprints is Json

live finds_slot = storage.slot("finds", Finds {})
live footprints_slot = storage.slot("footprints", Footprints {}, shows_notice: false)

pub live finds = @finds_slot.value

pub fn Finds.of(visit: Visit) -> Finds {
  Finds { village: visit.village, found: visit.progress.found_ids(), dug: visit.progress.dug_ids() }
}

// Another tab may have saved too, so this only ever adds.
fn Finds.add(edit self, more: Finds) {
  claim @village == max(old @village, more.village)
  claim every id in 0..picture_count {
    @found.has(id)
      == ((@village == old @village and (old @found).has(id))
        or (@village == more.village and more.found.has(id)))
  }

  claim every id in 0..picture_count {
    @dug.has(id)
      == ((@village == old @village and (old @dug).has(id))
        or (@village == more.village and more.dug.has(id)))
  }

  if @village < more.village { self = Finds { village: more.village, found: [], dug: [] } }
  if @village == more.village {
    @found += more.found.filter(id => not @found.has(id))
    @dug += more.dug.filter(id => not @dug.has(id))
  }
}

// Whatever was in the save before, saving a game and reloading it floods nothing, and loses no
// keepsake.
pub proof fn saving_loses_nothing(visit: Visit, before: Finds, pose: Pose?) {
  claim reloaded(before, Finds.of(visit), pose).carries_on_from(visit)
}

fn reloaded(before: Finds, more: Finds, pose: Pose?) -> Visit {
  var saved = before
  saved.add(more)
  Visit(saved.village, saved.found, pose, dug: saved.dug)
}

// Writes only if the save lacks something, or two tabs would answer each other for ever.
// After a failure, the slot shows what it failed to write.
pub fn keep_finds(visit: Visit) {
  more = Finds.of(visit)
  var merged = copy @finds
  merged.add(more)
  if merged != @finds or @finds_slot.has_failed { @finds_slot.change(it => it.add(more)) }
}

pub fn last_pose(village: u32) -> Pose? {
  saved = @footprints_slot.value
  if saved.village != village { return none }
  Pose { spot: Spot { x: saved.x, y: saved.y }, heading: saved.heading.floor_mod(tau) }
}

pub fn keep_pose(village: u32, pose: Pose) {
  @footprints_slot.set(Footprints {
    village,
    x: pose.spot.x,
    y: pose.spot.y,
    heading: pose.heading,
  })
}
