import math { pi }
import vectors { vec2, vec3 }
import ../village/structure { Structure }

// This cottage's front is at y = 102.5, which is 10 m from the viewpoint.
fn cottage(silt_depth: F64) -> Village {
  Village {
    structures: [Structure { ..Structure(:cottage, vec2(0.0, 100.0), 0.0, 0), silt_depth }],
  }
}

const viewpoint = Pose { spot: vec2(0.0, 112.5), heading: -pi / 2.0 }
const sill = Feature { name: "window", at: vec3(1.7, 102.5, 7.1) }
const door = Feature { name: "doorway", at: vec3(0.55, 102.5, 8.3) }
const lintel = Feature { name: "window", at: vec3(-2.7, 102.5, 8.3) }

fn sample() -> Picture {
  develop(viewpoint, 8, [sill, door, lintel], cottage(0.0), cottage(0.3))
    else panic("the sample was refused")
}

test "three surviving features are enough, and are marked where they fall" {
  expect sample().marks.map(it => (it.place.x, it.place.y)) == [(314, 450), (406, 354), (666, 354)]
}

test "a feature doesn't count if it's buried, repeated or out of the frame" {
  expect develop(viewpoint, 8, [sill, door, lintel], cottage(0.0), cottage(1.2)) is none
  expect develop(viewpoint, 8, [sill, door, door], cottage(0.0), cottage(0.3)) is none
  turned = Pose { ..viewpoint, heading: viewpoint.heading + 0.35 }
  expect develop(turned, 8, [sill, door, lintel], cottage(0.0), cottage(0.3)) is none
}

test "a picture is refused if its viewpoint will be under water" {
  expect develop(viewpoint, 7, [sill, door, lintel], cottage(0.0), cottage(0.3)) is none
}

test "a feature doesn't count if it will still be under water" {
  uphill = Pose { ..viewpoint, spot: vec2(0.0, 130.0) }
  far_lintel = Feature { name: "window", at: vec3(2.7, 102.5, 8.3) }
  (whole, ruins) = (cottage(0.0), cottage(0.3))

  // Below this street the water is at 7.53 m, which covers just the sill.
  expect develop(uphill, 7, [sill, door, lintel], whole, ruins) is none
  expect develop(uphill, 7, [far_lintel, door, lintel], whole, ruins) is not none
  expect develop(viewpoint, 7, [far_lintel, door, lintel], whole, ruins) is none
}

fn moved(x: F64, y: F64) -> Pose { Pose { ..viewpoint, spot: viewpoint.spot + vec2(x, y) } }

test "a match allows 18 units, which is 22 cm at this distance" {
  expect sample().is_matched(moved(0.22, 0.0))
  expect not sample().is_matched(moved(0.24, 0.0))
}

test "two features out of three aren't a match, and nor is the right spot facing away" {
  expect sample().marks.count(mark => mark.lines_up(moved(0.0, 1.2))) == 2
  expect not sample().is_matched(moved(0.0, 1.2))
  expect not sample().is_matched(Pose { ..viewpoint, heading: pi / 2.0 })
}
