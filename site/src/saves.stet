// What the browser keeps between visits.
import json { Json }
import math { tau }
import storage
import ./geometry { Spot }
import ./rules/camera { Pose }
import ./rules/world { PictureId }

// Villages are numbered in the order that they're played, so a higher number is a later game.
pub data Finds { village: u32 = 1, found: List<PictureId> = [] }
Finds is Json

data Footprints { village: u32 = 0, x: F64 = 0.0, y: F64 = 0.0, heading: F64 = 0.0 }
Footprints is Json

live finds_slot = storage.slot("finds", Finds {})
live footprints_slot = storage.slot("footprints", Footprints {}, shows_notice: false)

pub live finds = @finds_slot.value

// Another tab may have saved too, so this only ever adds.
pub fn add_finds(more: Finds) {
  @finds_slot.change(it => {
    if it.village < more.village { it = Finds { village: more.village } }
    if it.village == more.village { it.found += more.found.filter(id => not it.found.has(id)) }
  })
}

pub fn last_pose(village: u32) -> Pose? {
  saved = @footprints_slot.value
  if saved.village != village { return none }
  Pose { spot: Spot { x: saved.x, y: saved.y }, heading: saved.heading.floor_mod(tau) }
}

pub fn keep_pose(village: u32, pose: Pose) {
  @footprints_slot.set(Footprints {
    village,
    x: pose.spot.x,
    y: pose.spot.y,
    heading: pose.heading,
  })
}
