// Which photographs may be used, and when one of them is matched.
import ../village/feature { Feature }
import ../village/valley { Street }
import ../village/village { Village }
import ./camera { Place, Pose }
import ./water { is_above_water, is_dry, level_below }

// How far a feature may fall from its mark, in the frame's units.
pub const tolerance = 18

// A feature, and where it is in the photograph.
pub data Mark { feature: Feature, place: Place }

// Only `develop` can make one. `street` is the one that has to be uncovered to find it.
pub type Picture {
  pub readonly viewpoint: Pose,
  pub readonly street: Street,
  pub readonly marks: List<Mark>,
}
  claim @marks.size >= 3
  claim every mark in @marks {
    @viewpoint.place_of(mark.feature.at) == mark.place and mark.place.is_in_frame()
  }
  // The same corner is never counted twice.
  claim every later in 0..@marks.size {
    every earlier in 0..later { @marks[earlier].place != @marks[later].place }
  }
  claim is_dry(@viewpoint.spot, level_below(@street))
  claim every mark in @marks { is_above_water(mark.feature.at, level_below(@street)) }

// Marks those of the features that are in the frame, survive and will be out of the water. Returns
// none if the photograph can't be used.
pub fn develop(
  viewpoint: Pose,
  street: Street,
  features: [Feature],
  whole: Village,
  ruins: Village,
) -> Picture? {
  claim if result is some(picture) {
    identical(picture.viewpoint, viewpoint)
      and picture.street == street
      and every mark in picture.marks {
        mark.feature.survives(whole, ruins)
          and any offered in features { identical(offered, mark.feature) }
      }
  }

  if not is_dry(viewpoint.spot, level_below(street)) { return none }
  var marks = List<Mark>()
  for feature in features {
    if not is_above_water(feature.at, level_below(street)) { continue }
    place = viewpoint.place_of(feature.at) else continue
    is_new = marks.all(mark => mark.place != place)
    if is_new and place.is_in_frame() and feature.survives(whole, ruins) {
      marks.push(Mark { feature, place })
    }
  }

  if marks.size < 3 { return none }
  Picture { viewpoint, street, marks }
}

pub fn Mark.lines_up(self, pose: Pose) -> Bool {
  seen = pose.place_of(@feature.at) else return false
  seen.distance_squared(@place) <= tolerance * tolerance
}

pub fn Picture.is_matched(self, pose: Pose) -> Bool {
  claim result == every mark in @marks {
    pose.place_of(mark.feature.at) is some(seen)
      and (seen.x - mark.place.x) * (seen.x - mark.place.x)
          + (seen.y - mark.place.y) * (seen.y - mark.place.y)
        <= 18 * 18
  }

  @marks.all(mark => mark.lines_up(pose))
}

// Near enough, and facing nearly enough the right way, to recognize the features.
pub fn Picture.is_close(self, pose: Pose) -> Bool {
  (pose.spot - @viewpoint.spot).length() < 8.0 and pose.turn_to(@viewpoint).abs() < 0.8
}

// Nobody is sent to look for a spot that's under water, or is refused when they stand on it.
pub proof fn can_be_found(picture: Picture, level: Int) {
  claim picture.is_matched(picture.viewpoint)
  claim if level <= level_below(picture.street) { is_dry(picture.viewpoint.spot, level) }
}
