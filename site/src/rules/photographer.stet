// Looks for good photographs. These are only proposals, and `develop` decides if one is used.
import math { pi, tau }
import random { Rng }
import vectors { vec2, vec3 }
import ../geometry { Axes, Span, mix }
import ../village/feature { Feature, features_of, is_in_sight }
import ../village/story { Occasion }
import ../village/structure { Structure }
import ../village/valley { Street, breadth, on_ground, road_y, street_at }
import ../village/village { Village }
import ./camera { Place, Pose, frame_height, frame_width }
import ./picture { Mark, Picture, develop }
import ./walking { has_room }

const tries = 150
const most_marks = 4

// These are in the frame's units.
const edge_margin = 36
const mark_spacing = 110

pub fn photograph(occasion: Occasion, whole: Village, ruins: Village, edit rng: Rng) -> Picture? {
  claim if result is some(picture) {
    picture.street == occasion.street
      and has_room(picture.viewpoint.spot, ruins)
      and has_room(picture.viewpoint.spot, whole)
      and pins_down_its_spot(picture)
      and every mark in picture.marks {
        mark.feature.survives(whole, ruins)
          and mark.feature.is_seen_then_and_now(picture.viewpoint.eye(), whole, ruins)
      }
  }

  for attempt in 0..tries {
    // A view from the side is easier to pin down, but its sitters overlap, so it's a last resort.
    swing = mix(0.62, 1.15, (F64(attempt) / F64(tries)).powi(2))
    viewpoint = choose_viewpoint(occasion, whole, swing, edit rng)
    if not is_well_placed(viewpoint, occasion, whole) { continue }
    if not (has_room(viewpoint.spot, ruins) and has_room(viewpoint.spot, whole)) { continue }
    features = choose_features(viewpoint, occasion, whole, ruins)
    picture = develop(viewpoint, occasion.street, features, whole, ruins) else continue
    if pins_down_its_spot(picture) { return picture }
  }

  none
}

// Stands uphill of the subject, far enough back to get most of it in, and aims between it and the
// sitters. `swing` is how far round to either side the photographer may go, in radians.
fn choose_viewpoint(occasion: Occasion, whole: Village, swing: F64, edit rng: Rng) -> Pose {
  subject = whole.subject_of(occasion)
  (kind, middle) = (subject.kind, subject.axes.origin)
  nearest = max(9.5 + kind.length * 0.5, 1.7 * (kind.eaves + kind.rise))
  bearing = pi / 2.0 + mix(-swing, swing, rng.float())
  spot = Axes(middle, bearing).spot(nearest * mix(1.0, 1.3, rng.float()), 0.0)
  target = middle.mix(whole.sitters_in(occasion)[0].spot, 0.4)
  Pose.facing(spot, target + vec2(mix(-2.0, 2.0, rng.float()), 0.0))
}

// The photographer is in the open street, with nobody underfoot, and can see all of the sitters.
fn is_well_placed(viewpoint: Pose, occasion: Occasion, whole: Village) -> Bool {
  spot = viewpoint.spot
  road = road_y(occasion.street)
  if not (breadth.widened(-3.0).has(spot.x) and Span(road - 2.0, road + 6.8).has(spot.y)) {
    return false
  }

  if whole.figures.any(figure => (figure.spot - spot).length() < 4.5) { return false }
  whole.sitters_in(occasion).all(sitter => {
    feet = on_ground(sitter.spot)
    viewpoint.place_of(feet) is some(place)
      and is_well_inside(place)
      and is_in_sight(feet + vec3(0.0, 0.0, 1.0), viewpoint.eye(), whole, clearance: 3.0)
  })
}

fn is_well_inside(place: Place) -> Bool {
  edge_margin <= place.x <= frame_width - edge_margin
    and edge_margin <= place.y <= frame_height - edge_margin
}

// Chooses features that show in both the photograph and the ruins. Two are on the subject, if
// they can be. Each is far from those before it, since that is what fixes a viewpoint.
fn choose_features(
  viewpoint: Pose,
  occasion: Occasion,
  whole: Village,
  ruins: Village,
) -> List<Feature> {
  claim every feature in result { feature.is_seen_then_and_now(viewpoint.eye(), whole, ruins) }

  subject = whole.subject_of(occasion)
  eye = viewpoint.eye()
  var candidates = marks_in_frame(viewpoint, occasion.street, whole)
  var chosen = List<Feature>()
  while chosen.size < most_marks {
    candidates.sort_by(mark => merit(mark.feature, chosen, subject))
    mark = candidates.pop() else break
    feature = mark.feature

    // Most features face away from the camera, and that's the quickest thing to find out.
    if feature.is_seen_from(eye, whole)
        and feature.survives(whole, ruins)
        and feature.is_seen_from(eye, ruins) {
      chosen.push(feature)
      candidates.retain(
        other => other.place.distance_squared(mark.place) > mark_spacing * mark_spacing
      )
    }
  }

  chosen
}

fn merit(feature: Feature, chosen: [Feature], subject: Structure) -> F64 {
  distance = chosen.map(other => (other.at - feature.at).length()).min() else feature.at.z
  is_wanted = chosen.size < 2 and subject.stands_on(feature.at.xy(), margin: 0.01)
  if is_wanted { distance + 100.0 } else { distance }
}

// Only the picture's own street is used, since those below may be under water.
fn marks_in_frame(viewpoint: Pose, street: Street, whole: Village) -> List<Mark> {
  var marks = List<Mark>()
  for structure in whole.structures {
    middle = structure.axes.origin
    if street_at(middle) != street or (middle - viewpoint.spot).length() > 30.0 { continue }
    for feature in features_of(structure) {
      place = viewpoint.place_of(feature.at) else continue
      if is_well_inside(place) { marks.push(Mark { feature, place }) }
    }
  }

  marks
}

// Features that are all in one wall can look the same from several meters away. This tries a ring
// of spots round the viewpoint, each with the heading that suits it best.
pub fn pins_down_its_spot(picture: Picture) -> Bool {
  truth = picture.viewpoint
  for step in 0..48 {
    spot = Axes(truth.spot, tau * F64(step) / 48.0).spot(1.5, 0.0)
    turns = picture.marks
      .map(mark => {
        target = mark.feature.at.xy()
        Pose.facing(truth.spot, target).turn_to(Pose.facing(spot, target))
      })
      .sorted()
    heading = truth.heading + (turns[0] + turns[turns.size - 1]) / 2.0
    if picture.is_matched(Pose { spot, heading }) { return false }
  }

  true
}
