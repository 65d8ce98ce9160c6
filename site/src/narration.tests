import test_tabs { wait }
import ./helpers {
  do_as_gran_says, first, go_back, open_memory, reload, save_finds, start, text_of,
}
import ./rules/camera { Pose }
import ./rules/world { World }

with test_tabs

test "after walking on, the guide mentions a keepsake only while one is still buried" {
  set_time_limit(120s)
  tab = open_memory(3)
  tab.click("Walk on")
  for (dug, wanted) in [(List<Int>(), "inkwell"), ([3, 0], "sickle")] {
    save_finds(tab, first(4), dug: dug)
    expect text_of(tab, ".reminder")
      == "The {wanted} is still buried. Next is “New shoes for Bonny”."
  }

  save_finds(tab, first(4), dug: first(4))
  expect text_of(tab, ".guide") == "The water is falling. Church Walk is coming back."
}

test "Gran leads the player round the houses, from the smithy to the wedding" {
  set_time_limit(240s)
  tab = open_memory(4)
  tab.resize(640, 320)
  tab.click("Walk on")
  tab.click("Ask Gran")
  do_as_gran_says(tab)
  expect text_of(tab, ".guide") == "Gran: “That’s the very spot. Hold it up, and keep still.”"
  tab.click("Hold it up")
  wait(4500ms)
  expect text_of(tab, ".memory h2") == "Our Peggy’s wedding, 1944"
}

test "Gran leads the player round a corner to the locket, in village 182" {
  set_time_limit(240s)
  tab = start()
  tab.resize(640, 320)
  save_finds(tab, first(10), village: 182)
  reload(tab)
  go_back(tab, "Tom and me")

  // A slower frame's long stride can slip past the corner.
  tab.set_frame_rate(30)
  tab.click("Ask Gran")
  do_as_gran_says(tab)
  expect text_of(tab, ".guide") == "Gran: “It’s at your feet. Remember the stones.”"
  expect text_of(tab, ".memory h2") == "Tom and me, 1953"
}

test "Gran says so if she has no way from inside a ruin" {
  set_time_limit(120s)
  church = World(1).ruins.structures.first_where(it => it.kind == :church) else panic("no church")
  tab = start(found: first(5), pose: Pose { spot: church.axes.origin, heading: 0.0 })
  tab.click("Ask Gran")
  expect text_of(tab, ".guide")
    == "Gran: “I can’t see a way from here, love. Get back to the road.”"
}

test "the guide says which way a picture's street is" {
  set_time_limit(120s)
  tab = start(found: [0])
  expect text_of(tab, ".guide") == "Follow the lane back up to Fell Road."
  tab.click("Fetching water, to find")
  expect text_of(tab, ".guide").starts_with("It was taken in this street.")
  tab.click("Locking up, under water")
  expect text_of(tab, ".guide") == "Waterside is still under water. Find another picture first."
}
