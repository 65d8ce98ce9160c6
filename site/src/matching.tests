import test_tabs { css, wait }
import ./helpers { drag_across, save_finds, start, text_of, viewpoint }
import ./rules/camera { Pose }
import ./rules/world { World }

with test_tabs

test "a match fades in the past, and then the water drops and uncovers a street" {
  set_time_limit(120s)
  tab = start(pose: viewpoint(0))
  wait(1s)
  expect text_of(tab, "#finds") == "0 of 12 found · water down 0.0 m"
  tab.click("Hold it up")
  wait(5s)
  expect text_of(tab, ".memory h2") == "Mam and me, 1935"
  expect text_of(tab, "#finds") == "1 of 12 found · water down 0.0 m"
  expect tab.color_at(css("#past"), 640, 5).b > tab.color_at(css("#present"), 640, 5).b

  tab.click("Walk on")
  wait(3s)
  reminder = "The scrubbing brush is still buried. Next is “Haytime”."
  expect text_of(tab, ".guide") == "{reminder} The water is falling. Well Lane is coming back."
  wait(6s)
  expect text_of(tab, ".guide")
    == "{reminder} It was taken in this street. Find the ruin, and hold the picture up."
  expect tab.count(css("#past")) == 0
  expect text_of(tab, "#finds") == "1 of 12 found · water down 1.4 m"
  expect text_of(tab, ".hand h2") == "Haytime, 1937"
  tab.reload()
  expect text_of(tab, "#finds") == "1 of 12 found · water down 1.4 m"
  expect tab.is_visible("Mam and me, found") and tab.is_visible("Fetching water, to find")
}

test "the wrong picture doesn't match, and the right one doesn't count twice" {
  set_time_limit(120s)
  tab = start(found: [0], pose: viewpoint(0))
  tab.click("Hold it up")
  wait(2s)
  expect tab.count(css("#past")) == 0
  tab.click("Mam and me, found")
  wait(5s)
  tab.click("Walk on")
  wait(3s)
  expect text_of(tab, "#finds") == "1 of 12 found · water down 1.4 m"
}

// This viewpoint is high in its street, so it's dry while the street itself is still under water.
test "a picture that's lined up early counts once the water has left its street" {
  set_time_limit(120s)
  tab = start(found: [0, 1, 2, 3, 4, 5], pose: viewpoint(8))
  save_finds(tab, [0, 1, 2, 3, 4, 5, 6])
  tab.click("Outside the Fleece, to find")
  tab.click("Hold it up")
  wait(3s)
  expect text_of(tab, ".guide") == "Hold still…" and tab.count(css(".thumbnail.found")) == 7
  wait(4s)
  expect text_of(tab, "#finds") == "8 of 12 found · water down 10.1 m"
}

test "the dots show how far out the view is, and a drag lines them up" {
  set_time_limit(120s)
  first = World(1).pictures[0]
  tab = start(pose: Pose { ..first.viewpoint, heading: first.viewpoint.heading + 0.1 })
  tab.click("Hold it up")
  wait(1s)
  expect text_of(tab, ".guide") == "Step and turn until each dot is in its ring: 0 of 4."
  for i, mark in first.marks {
    corner = ".corner:nth-of-type({i + 1})"
    expect tab.attribute(css("{corner} .ring"), "cx") == "{mark.place.x}"
    expect tab.attribute(css("{corner} .ring"), "cy") == "{mark.place.y}"

    // A tenth of a radian is 80 units in the middle of the frame, and 112 at its edge.
    dot_x = (tab.attribute(css("{corner} .dot"), "cx") else "").to_int() else panic("no dot")
    expect 79 <= dot_x - mark.place.x <= 112
  }

  // In this window, a unit is 0.8 pixels.
  drag_across(tab, 700, 636, 300)
  wait(1s)
  expect text_of(tab, "#finds") == "1 of 12 found · water down 0.0 m"
}

test "the second picture can be found first, and the first is then next" {
  set_time_limit(120s)
  tab = start(pose: viewpoint(1))
  for button in ["Haytime, to find", "Hold it up"] { tab.click(button) }
  wait(4500ms)
  tab.click("Walk on")
  expect text_of(tab, ".hand h2") == "Mam and me, 1935"
  expect text_of(tab, ".reminder") == "The sickle is still buried. Next is “Mam and me”."
  wait(8s)
  expect text_of(tab, "#finds") == "1 of 12 found · water down 1.4 m"
}
