import test_tabs { css, wait }
import ./helpers {
  dig, do_as_gran_says, first, go_back, hold_key, open_memory, reload, save_finds, spot_on_plan,
  start, text_of, viewpoint,
}
import ./rules/camera { Pose }
import ./rules/world { World }

with test_tabs

test "the last match drains the valley, and the player can walk in the past" {
  set_time_limit(120s)
  tab = start(found: first(11), pose: viewpoint(11))
  tab.click("Hold it up")
  wait(5s)
  tab.click("Walk on")
  expect not tab.is_visible("Netherfold has come back")
  wait(8s)
  expect tab.is_visible("Netherfold has come back")
  expect text_of(tab, ".ending .reminder") == "The rattle is still buried."
  expect text_of(tab, "#finds") == "12 of 12 found · water down 17.3 m"
  tab.click("Walk it as it was")
  wait(1s)
  expect tab.count(css("#past")) == 1

  // This is before the past has finished fading in.
  tab.click("Back to the ruins")
  wait(1s)
  expect tab.count(css("#past")) == 0
}

test "going home from inside a ruin doesn't shut the player in" {
  set_time_limit(120s)
  indoors = World(1).whole.subject_of(occasions[0]).axes.origin
  tab = start(found: first(12), pose: Pose { spot: indoors, heading: 0.0 })
  tab.click("Walk it as it was")
  wait(1s)
  before = tab.stored(:local, "footprints")
  hold_key(tab, "w", 300ms)
  wait(1s)
  expect tab.stored(:local, "footprints") != before
}

test "another village is begun only if the player agrees, and it has its own pictures" {
  set_time_limit(120s)
  tab = start(found: first(12))
  wait(2s)
  before = [30.0, 110.0, 190.0].map(x => tab.color_at(css(".hand .print"), x, 90))
  tab.click("Another village")
  tab.click("Cancel")
  expect tab.count(css(".thumbnail.found")) == 12
  tab.click("Another village")
  tab.click("Start again")
  wait(2s)
  after = [30.0, 110.0, 190.0].map(x => tab.color_at(css(".hand .print"), x, 90))
  expect after != before and after.all(color => color.a == 255)
  tab.reload()
  expect text_of(tab, "#finds") == "0 of 12 found · water down 0.0 m"
}

test "a tab follows another to a new village, even in the middle of a memory" {
  set_time_limit(120s)
  tab = start(pose: viewpoint(0))
  tab.click("Hold it up")
  wait(2s)
  save_finds(tab, [], village: 2)
  wait(1s)
  expect tab.count(css("#past")) == 0 and tab.is_visible("Mam and me, to find")
}

test "a question about leaving one village goes when another tab has moved on to the next" {
  set_time_limit(120s)
  tab = start(found: [0])
  tab.click("How to play")
  tab.click("Another village")
  expect tab.is_visible("Start again")
  save_finds(tab, [0, 1, 2], village: 2)
  expect not tab.is_visible("Start again")
  expect tab.stored(:local, "finds") == `{"village":2,"found":[0,1,2]}`
}

test "at home the doors are shut" {
  set_time_limit(120s)
  cottage = World(1).whole.subject_of(occasions[0]).axes
  tab = start(found: first(12), pose: Pose.facing(cottage.spot(0.0, 3.0), cottage.origin))
  tab.click("Walk it as it was")
  hold_key(tab, "w", 1s)
  tab.click("Back to the ruins")

  // The cottage's front is 2.5 m from its middle.
  expect spot_on_plan(tab).y > cottage.origin.y + 2.5
}

test "another village is offered as long as there's a number left for it" {
  set_time_limit(120s)
  tab = start()
  save_finds(tab, [0], village: 4_294_967_294)
  tab.click("How to play")
  tab.click("Another village")
  tab.click("Start again")
  save_finds(tab, [0], village: 4_294_967_295)
  expect tab.count(css(".thumbnail.found")) == 1 and tab.is_visible("Walk down")
  expect not tab.is_visible("Another village")
}

test "after walking on, the guide mentions a keepsake only while one is still buried" {
  set_time_limit(120s)
  tab = open_memory(3)
  tab.click("Walk on")
  for (dug, wanted) in [(List<Int>(), "inkwell"), ([3, 0], "sickle")] {
    save_finds(tab, first(4), dug: dug)
    expect text_of(tab, ".reminder")
      == "The {wanted} is still buried. Next is “New shoes for Bonny”."
  }

  save_finds(tab, first(4), dug: first(4))
  expect text_of(tab, ".guide") == "The water is falling. Church Walk is coming back."
}

test "the ending can be put aside while the player digs, and brought back" {
  set_time_limit(120s)
  tab = start(found: first(12))
  tab.click("Put aside")
  dig(tab, using: :button)
  expect text_of(tab, ".guide") == "Gran: “Only silt.”"
  wait(5s)
  expect not tab.is_visible("Netherfold has come back")
  tab.click("The ending")
  expect tab.is_visible("Netherfold has come back") and tab.is_visible("Walk it as it was")
}

test "Gran leads the player round the houses, from the smithy to the wedding" {
  set_time_limit(240s)
  tab = open_memory(4)
  tab.resize(640, 320)
  tab.click("Walk on")
  tab.click("Ask Gran")
  do_as_gran_says(tab)
  expect text_of(tab, ".guide") == "Gran: “That’s the very spot. Hold it up, and keep still.”"
  tab.click("Hold it up")
  wait(4500ms)
  expect text_of(tab, ".memory h2") == "Our Peggy’s wedding, 1944"
}

test "Gran leads the player round a corner to the locket, in village 182" {
  set_time_limit(240s)
  tab = start()
  tab.resize(640, 320)
  save_finds(tab, first(10), village: 182)
  reload(tab)
  go_back(tab, "Tom and me")

  // A slower frame's long stride can slip past the corner.
  tab.set_frame_rate(30)
  tab.click("Ask Gran")
  do_as_gran_says(tab)
  expect text_of(tab, ".guide") == "Gran: “It’s at your feet. Remember the stones.”"
  expect text_of(tab, ".memory h2") == "Tom and me, 1953"
}

test "Gran says so if she has no way from inside a ruin" {
  set_time_limit(120s)
  church = World(1).ruins.structures.first_where(it => it.kind == :church) else panic("no church")
  tab = start(found: first(5), pose: Pose { spot: church.axes.origin, heading: 0.0 })
  tab.click("Ask Gran")
  expect text_of(tab, ".guide")
    == "Gran: “I can’t see a way from here, love. Get back to the road.”"
}
