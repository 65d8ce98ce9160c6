import test_tabs { becomes_true, css, wait }
import ./helpers {
  dig, drag_across, expect_on_the_viewpoint, face_the_keepsake, first, go_back, hold_key, holes_in,
  open_memory, save_finds, short_of, spot_on_plan, start, text_of, viewpoint,
  walk_up_to_the_keepsake,
}
import ./rules/camera { Pose }
import ./village/story { occasions }

with test_tabs

test "a match fades in the past, and then the water drops and uncovers a street" {
  set_time_limit(120s)
  tab = start(pose: viewpoint(0))
  wait(1s)
  expect text_of(tab, "#finds") == "0 of 12 found · water down 0.0 m"
  tab.click("Hold it up")
  wait(5s)
  expect text_of(tab, ".memory h2") == "Mam and me, 1935"
  expect text_of(tab, "#finds") == "1 of 12 found · water down 0.0 m"
  expect tab.color_at(css("#past"), 640, 5).b > tab.color_at(css("#present"), 640, 5).b

  tab.click("Walk on")
  wait(3s)
  reminder = "The scrubbing brush is still buried. Next is “Haytime”."
  expect text_of(tab, ".guide") == "{reminder} The water is falling. Well Lane is coming back."
  wait(6s)
  expect text_of(tab, ".guide")
    == "{reminder} It was taken in this street. Find the ruin, and hold the picture up."
  expect tab.count(css("#past")) == 0
  expect text_of(tab, "#finds") == "1 of 12 found · water down 1.4 m"
  expect text_of(tab, ".hand h2") == "Haytime, 1937"
  tab.reload()
  expect text_of(tab, "#finds") == "1 of 12 found · water down 1.4 m"
  expect tab.is_visible("Mam and me, found") and tab.is_visible("Fetching water, to find")
}

test "the wrong picture doesn't match, and the right one doesn't count twice" {
  set_time_limit(120s)
  tab = start(found: [0], pose: viewpoint(0))
  tab.click("Hold it up")
  wait(2s)
  expect tab.count(css("#past")) == 0
  tab.click("Mam and me, found")
  wait(5s)
  tab.click("Walk on")
  wait(3s)
  expect text_of(tab, "#finds") == "1 of 12 found · water down 1.4 m"
}

// This viewpoint is high in its street, so it's dry while the street itself is still under water.
test "a picture that's lined up early counts once the water has left its street" {
  set_time_limit(120s)
  tab = start(found: [0, 1, 2, 3, 4, 5], pose: viewpoint(8))
  save_finds(tab, [0, 1, 2, 3, 4, 5, 6])
  tab.click("Outside the Fleece, to find")
  tab.click("Hold it up")
  wait(3s)
  expect text_of(tab, ".guide") == "Hold still…" and tab.count(css(".thumbnail.found")) == 7
  wait(4s)
  expect text_of(tab, "#finds") == "8 of 12 found · water down 10.1 m"
}

test "the dots show how far out the view is, and a drag lines them up" {
  set_time_limit(120s)
  first = World(1).pictures[0]
  tab = start(pose: Pose { ..first.viewpoint, heading: first.viewpoint.heading + 0.1 })
  tab.click("Hold it up")
  wait(1s)
  expect text_of(tab, ".guide") == "Step and turn until each dot is in its ring: 0 of 4."
  for i, mark in first.marks {
    corner = ".corner:nth-of-type({i + 1})"
    expect tab.attribute(css("{corner} .ring"), "cx") == "{mark.place.x}"
    expect tab.attribute(css("{corner} .ring"), "cy") == "{mark.place.y}"

    // A tenth of a radian is 80 units in the middle of the frame, and 112 at its edge.
    dot_x = (tab.attribute(css("{corner} .dot"), "cx") else "").to_int() else panic("no dot")
    expect 79 <= dot_x - mark.place.x <= 112
  }

  // In this window, a unit is 0.8 pixels.
  drag_across(tab, 700, 636, 300)
  wait(1s)
  expect text_of(tab, "#finds") == "1 of 12 found · water down 0.0 m"
}

test "the water waits from the very frame of a match, at ten frames a second" {
  set_time_limit(120s)
  tab = open_memory(11)
  expect text_of(tab, "#finds") == "12 of 12 found · water down 15.8 m"
  wait(2s)
  expect text_of(tab, "#finds") == "12 of 12 found · water down 15.8 m"
  tab.click("Walk on")
  wait(8s)
  expect text_of(tab, "#finds") == "12 of 12 found · water down 17.3 m"
}

test "a reload in a memory returns to the viewpoint, even if another tab has saved its own spot" {
  set_time_limit(120s)
  tab = open_memory(3)
  hold_key(tab, "a", 2s)
  wait(1s)
  if each(false, true) {
    tab.store(:local, "footprints", `{"village":1,"x":0,"y":311,"heading":0}`)
  }

  tab.reload()
  expect_on_the_viewpoint(tab, 3)
  expect tab.count(css("#past")) == 0
  expect text_of(tab, "#finds") == "4 of 12 found · water down 5.8 m"
}

test "Gran gives directions when she's asked, and leaves off once the picture is found" {
  set_time_limit(120s)
  truth = viewpoint(0)
  tab = start(pose: Pose { ..truth, spot: truth.spot + truth.right() * 1.5 })
  tab.click("Ask Gran")
  expect text_of(tab, ".guide") == "Gran: “Step to your left, about 2 paces.”"
  tab.hover("Step left")
  tab.pointer_down()
  expect becomes_true(3s, () => tab.has_text(css(".guide"), "the very spot"))
  tab.pointer_up()
  tab.click("Hold it up")
  wait(5s)
  tab.click("Walk on")
  expect tab.attribute("Ask Gran", "aria-pressed") == "false"
}

test "a slow frame doesn't carry the player through a wall" {
  set_time_limit(120s)
  cottage = World(1).whole.subject_of(occasions[0]).axes
  tab = start(pose: Pose.facing(cottage.spot(1.1, 3.5), cottage.spot(1.1, 0.0)))
  tab.set_frame_rate(1)
  hold_key(tab, "w", 15s)

  // The cottage's front is 2.5 m from its middle.
  expect 2.5 < cottage.local(spot_on_plan(tab)).y < 3.2
}

// How far the water falls in half a second, in millimeters. The plan has the shore, to within 6 mm.
fn fall_in_half_a_second(frame_rate: Int) -> F64 {
  tab = start()
  tab.resize(320, 240)
  tab.set_frame_rate(frame_rate)
  wait(200ms)
  save_finds(tab, [0])
  wait(500ms)
  height = (tab.attribute(css(".plan .water"), "height") else "").to_float() else panic("no water")
  (309.5 - height) * 60.0
}

test "the water doesn't dawdle on a screen that has 144 frames a second" {
  set_time_limit(120s)
  expect fall_in_half_a_second(144) > 120.0
}

test "the water falls 260 mm a second, however fast the frames come" {
  set_time_limit(120s)
  expect fall_in_half_a_second(each(30, 60, 75, 90, 165, 360)).is_near(130.0, 10.0)
}

test "choosing a picture that's under water lowers it, and Gran leaves off" {
  set_time_limit(120s)
  tab = start()
  tab.click("Hold it up")
  expect text_of(tab, ".guide") == "Nothing lines up from here. Look for the ringed corners."
  tab.click("Ask Gran")
  expect tab.count(css(".held")) == 1 and tab.attribute("Ask Gran", "aria-pressed") == "true"
  tab.click("Fetching water, under water")
  expect tab.count(css(".held")) == 0
  expect text_of(tab, ".guide") == "Well Lane is still under water. Find another picture first."
  before = tab.screen()
  for key in ["g", "space"] {
    tab.press(key)
    expect tab.screen() == before
  }

  tab.click("Mam and me, to find")
  expect tab.count(css(".held")) == 0 and tab.attribute("Ask Gran", "aria-pressed") == "false"
}

test "Gran's answer to a dig goes at once if the player chooses, holds up or asks" {
  set_time_limit(120s)
  tab = start()
  for (key, next_words) in [
    ("n", "It was taken in this street. Find the ruin, and hold the picture up."),
    ("space", "Step and turn until each dot is in its ring: 0 of 4."),
    ("g", "Gran: “Turn to your left, love.”"),
  ] {
    dig(tab)
    expect text_of(tab, ".guide") == "Gran: “Only silt.”"
    tab.press(key)
    expect text_of(tab, ".guide") == next_words
  }
}

test "after a found picture's memory, the one that's still to find is back in the hand" {
  set_time_limit(120s)
  tab = start(found: first(11), pose: viewpoint(0))
  expect text_of(tab, ".hand h2") == "Locking up, 1957"
  expect text_of(tab, ".guide") == "Follow the lane down to Waterside."
  tab.press("n")
  expect text_of(tab, ".hand h2") == "Mam and me, 1935"
  expect text_of(tab, ".guide") == "You’ve found this one. Line it up again to go back."
  tab.click("Hold it up")
  wait(4500ms)
  before = tab.screen()
  tab.press("n")
  expect tab.screen() == before and text_of(tab, ".memory h2") == "Mam and me, 1935"
  tab.click("Walk on")
  wait(3s)
  expect text_of(tab, ".hand h2") == "Locking up, 1957"
  expect text_of(tab, "#finds") == "11 of 12 found · water down 15.8 m"
}

test "a walk in the village as it was ends the reminder" {
  set_time_limit(120s)
  tab = start(found: first(12))
  go_back(tab, "Haytime")
  tab.click("Walk on")
  expect text_of(tab, ".ending .reminder") == "The sickle is still buried."
  for button in ["Walk it as it was", "Back to the ruins"] { tab.click(button) }
  expect tab.is_visible("Netherfold has come back") and tab.count(css(".reminder")) == 0
}

test "nothing is left of a dig or a reminder when another tab begins a new village" {
  set_time_limit(120s)
  tab = start(found: first(4), pose: short_of(3, 0.0))
  if each(false, true) {
    go_back(tab, "Miss Ward’s class")
    tab.click("Walk on")
    face_the_keepsake(tab, World(1), 3)
    walk_up_to_the_keepsake(tab, 3)
    expect tab.count(css(".reminder")) == 1
  }

  dig(tab)
  expect text_of(tab, ".unearthed h2") == "The inkwell"
  save_finds(tab, [], village: 2)
  expect tab.count(css(".unearthed")) == 0 and tab.count(css(".reminder")) == 0
  expect text_of(tab, "#street") == "Fell Road" and text_of(tab, ".hand h2") == "Mam and me, 1935"
  expect holes_in(tab) == "The ruins"
  expect text_of(tab, "#tally") == "0 of 12 found · water down 0.0 m 0 of 12 keepsakes"

  // With a keepsake buried here too, a reminder that had been kept would show.
  save_finds(tab, [1], village: 2)
  expect tab.count(css(".reminder")) == 0
}

test "the second picture can be found first, and the first is then next" {
  set_time_limit(120s)
  tab = start(pose: viewpoint(1))
  for button in ["Haytime, to find", "Hold it up"] { tab.click(button) }
  wait(4500ms)
  tab.click("Walk on")
  expect text_of(tab, ".hand h2") == "Mam and me, 1935"
  expect text_of(tab, ".reminder") == "The sickle is still buried. Next is “Mam and me”."
  wait(8s)
  expect text_of(tab, "#finds") == "1 of 12 found · water down 1.4 m"
}

test "a tab follows another to a new village, even in the middle of a memory" {
  set_time_limit(120s)
  tab = start(pose: viewpoint(0))
  tab.click("Hold it up")
  wait(2s)
  save_finds(tab, [], village: 2)
  wait(1s)
  expect tab.count(css("#past")) == 0 and tab.is_visible("Mam and me, to find")
}
