import test_tabs { css }
import vectors { vec2 }
import ./helpers { start, viewpoint }
import ./rules/camera { Pose }

test "the plan shows the shore, the finds, the street to search and the player" with test_tabs {
  set_time_limit(120s)
  tab = start(found: [1, 2], pose: Pose { spot: vec2(12.5, 287.5), heading: 1.0 })

  // School Lane is 263 m from the river, and the shore is 17.5 m below it. The plan starts at -16.
  expect tab.attribute(css(".plan .water"), "height") == "261.5"
  expect tab.texts(css(".plan text:not(.drowned)")) == ["Fell Road", "Well Lane", "School Lane"]
  expect tab.texts(css(".plan .wanted")) == ["Fell Road"]
  expect tab.attribute(css(".you"), "transform") == "translate(12.5 287.5) rotate(57)"
  expect tab.count(css(".find")) == 2
  y = (tab.attribute(css(".find:last-of-type"), "cy") else "").to_float() else panic("no find")
  expect y.is_near(viewpoint(2).spot.y, 0.01)
}
