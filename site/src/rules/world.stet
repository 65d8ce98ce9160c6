// One village, before and after the water, with its dozen pictures and their keepsakes.
import random
import ../geometry { Spot }
import ../village/ruin { drown }
import ../village/story { occasions }
import ../village/valley { last_street }
import ../village/village { Village }
import ./hiding { are_apart, hide_keepsakes, is_hiding_place }
import ./photographer { photograph, pins_down_its_spot }
import ./picture { Picture }
import ./walker { crossing }
import ./walking { has_room }

pub const picture_count = 12
pub type PictureId = Int where 0 <= it < picture_count

pub type World {
  pub readonly whole: Village,
  pub readonly ruins: Village,
  pub readonly pictures: List<Picture>,
  // Where each picture's keepsake lies, both then and now.
  pub readonly keepsakes: List<Spot>,
}
  claim @pictures.size == picture_count
  claim every picture in @pictures {
    every mark in picture.marks { mark.feature.survives(@whole, @ruins) }
  }
  // Nobody is asked to line up a corner that's hidden, either in the print or in the ruins.
  claim every picture in @pictures {
    every mark in picture.marks {
      mark.feature.is_seen_then_and_now(picture.viewpoint.eye(), @whole, @ruins)
    }
  }
  // Nobody is sent to a spot that's in a wall or out of bounds.
  claim every picture in @pictures { has_room(picture.viewpoint.spot, @ruins) }
  claim every picture in @pictures { has_room(picture.viewpoint.spot, @whole) }
  claim every street in 0..=last_street { has_room(crossing(street).spot, @ruins) }
  claim every picture in @pictures { pins_down_its_spot(picture) }
  // Each picture's street is earned by the time that as many have been found as come before it.
  claim every id in 0..@pictures.size { @pictures[id].street <= id }
  claim @keepsakes.size == picture_count
  claim every id in 0..picture_count {
    is_hiding_place(@keepsakes[id], @pictures[id], @whole, @ruins)
  }
  claim every later in 0..picture_count {
    every earlier in 0..later { are_apart(@keepsakes[earlier], @keepsakes[later]) }
  }

// The first village's seed was chosen for its photographs, and its view of the church tower.
const first_seed = 2513

// The same number always gives the same world.
pub fn World.new(number: u32) -> World {
  for attempt in 0..1000 {
    var rng = random.stream(first_seed + Int(number) - 1, attempt)
    if try_world(edit rng) is some(world) { return world }
  }

  panic("no village had a dozen pictures that could be used")
}

// Returns none if the water left too little of some picture's subject, or a street is blocked.
fn try_world(edit rng: random.Rng) -> World? {
  whole = Village(edit rng)
  ruins = drown(whole, edit rng)
  var pictures = List<Picture>()
  for occasion in occasions {
    pictures.push(try photograph(occasion, whole, ruins, edit rng))
  }

  if not has_clear_crossings(ruins) { return none }

  // Saves are older than keepsakes, so these come last, and a village isn't given up for their
  // sake.
  for _ in 0..1000 {
    keepsakes = hide_keepsakes(pictures, whole, ruins, edit rng) else continue
    return World { whole, ruins, pictures, keepsakes }
  }

  panic("there was nowhere to hide a keepsake")
}

fn has_clear_crossings(ruins: Village) -> Bool {
  claim result == every street in 0..=last_street { has_room(crossing(street).spot, ruins) }

  for street in 0..=last_street {
    if not has_room(crossing(street).spot, ruins) { return false }
  }

  true
}
