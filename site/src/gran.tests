import test_tabs { becomes_true, css, wait }
import ./helpers {
  dig, do_as_gran_says, first, go_back, open_memory, reload, save_finds, start, text_of, viewpoint,
}
import ./rules/camera { Pose }
import ./rules/world { World }

with test_tabs

test "Gran gives directions when she's asked, and leaves off once the picture is found" {
  set_time_limit(120s)
  truth = viewpoint(0)
  tab = start(pose: Pose { ..truth, spot: truth.spot + truth.right() * 1.5 })
  tab.click("Ask Gran")
  expect text_of(tab, ".guide") == "Gran: “Step to your left, about 2 paces.”"
  tab.hover("Step left")
  tab.pointer_down()
  expect becomes_true(3s, () => tab.has_text(css(".guide"), "the very spot"))
  tab.pointer_up()
  tab.click("Hold it up")
  wait(5s)
  tab.click("Walk on")
  expect tab.attribute("Ask Gran", "aria-pressed") == "false"
}

test "Gran leads the player round the houses, from the smithy to the wedding" {
  set_time_limit(240s)
  tab = open_memory(4)
  tab.resize(640, 320)
  tab.click("Walk on")
  tab.click("Ask Gran")
  do_as_gran_says(tab)
  expect text_of(tab, ".guide") == "Gran: “That’s the very spot. Hold it up, and keep still.”"
  tab.click("Hold it up")
  wait(4500ms)
  expect text_of(tab, ".memory h2") == "Our Peggy’s wedding, 1944"
}

test "Gran leads the player round a corner to the locket, in village 182" {
  set_time_limit(240s)
  tab = start()
  tab.resize(640, 320)
  save_finds(tab, first(10), village: 182)
  reload(tab)
  go_back(tab, "Tom and me")

  // A slower frame's long stride can slip past the corner.
  tab.set_frame_rate(30)
  tab.click("Ask Gran")
  do_as_gran_says(tab)
  expect text_of(tab, ".guide") == "Gran: “It’s at your feet. Remember the stones.”"
  expect text_of(tab, ".memory h2") == "Tom and me, 1953"
}

test "Gran says so if she has no way from inside a ruin" {
  set_time_limit(120s)
  church = World(1).ruins.structures.first_where(it => it.kind == :church) else panic("no church")
  tab = start(found: first(5), pose: Pose { spot: church.axes.origin, heading: 0.0 })
  tab.click("Ask Gran")
  expect text_of(tab, ".guide")
    == "Gran: “I can’t see a way from here, love. Get back to the road.”"
}

test "Gran's answer to a dig goes at once if the player chooses, holds up or asks" {
  set_time_limit(120s)
  tab = start()
  for (key, next_words) in [
    ("n", "It was taken in this street. Find the ruin, and hold the picture up."),
    ("space", "Step and turn until each dot is in its ring: 0 of 4."),
    ("g", "Gran: “Turn to your left, love.”"),
  ] {
    dig(tab)
    expect text_of(tab, ".guide") == "Gran: “Only silt.”"
    tab.press(key)
    expect text_of(tab, ".guide") == next_words
  }
}
