import test_tabs { BrowserTab, css, wait }
import vectors { vec2 }
import ./helpers {
  degrees_on_plan, dig, expect_on_the_viewpoint, face_the_keepsake, first, go_back, hold_key,
  holes_in, move_to, open_memory, reload, save_finds, sights, spot_on_plan, start, tap_the_ground,
  text_of, toward_the_keepsake, viewpoint, walk_up_to_the_keepsake,
}
import ./rules/camera { Pose }
import ./rules/world { World }

with test_tabs

test "the tin lists all twelve, and says nothing new about a picture that isn't found" {
  set_time_limit(120s)
  tab = start(found: first(3), dug: [1])
  tab.press("t")
  entries = tab.texts(css(".tin li"))
  expect entries.size == 12 and tab.count(css(".tin canvas")) == 6
  expect entries[0] == "Mam and me, 1935 “{occasions[0].memory}” Still in the silt Go back"
  expect entries[1].starts_with(
    "Haytime, 1937 “{occasions[1].memory}” The sickle “Uncle Seth hunted"
  )
  expect entries[3] == "Miss Ward’s class, 1940 to find Go to its street"
  expect entries[4] == "New shoes for Bonny, 1942 to find Go to its street"
  expect entries[5] == "Our Peggy’s wedding, 1944 under water"
  expect tab.count(css(".tin .keepsake")) == 1
    and text_of(tab, ".tin header p") == "1 of 12 keepsakes"
  tab.click("Close the tin")
  expect tab.count(css(".tin")) == 0
}

test "the tin has each print beside what the player sees from its viewpoint" {
  set_time_limit(120s)
  tab = start(found: first(7), pose: viewpoint(6))
  wait(2s)

  // In this window the frame is 720 pixels wide, and its corner is at (280, 120).
  shares = [0.1, 0.3, 0.5, 0.7, 0.9]
  seen = shares.map(x => tab.color_at(css("#present"), 280.0 + 720.0 * x, 120.0 + 480.0 * 0.4))
  tab.click("The tin")
  wait(1s)
  (print, today) = (css(".tin li:nth-child(7) .print"), css(".tin li:nth-child(7) .today"))
  (left, right) = (tab.bounding_box(print), tab.bounding_box(today))
  expect left.y == right.y and left.x + left.width < right.x
  for i, x in shares {
    color = tab.color_at(today, right.width * x, right.height * 0.4)
    expect (color.r - seen[i].r).abs() + (color.b - seen[i].b).abs() < 12
  }
}

test "the tin opens in a memory too, and stops a walk" {
  set_time_limit(120s)
  tab = open_memory(0)
  tab.key_down("s")
  tab.click("The tin")
  before = sights(tab, "#past")
  wait(1s)
  expect sights(tab, "#past") == before
  expect text_of(tab, ".tin .buried") == "Still in the silt"
  save_finds(tab, [0], dug: [0])
  expect text_of(tab, ".tin .kept b") == "The scrubbing brush"
  expect text_of(tab, ".guide") == "You have this memory’s keepsake in the tin."
}

test "a save from before keepsakes has all its finds, and can earn them" {
  set_time_limit(240s)
  world = World(7)
  tab = start()
  save_finds(tab, first(12), village: 7)
  move_to(tab, world.pictures[1].viewpoint, village: 7)
  expect text_of(tab, "#tally") == "12 of 12 found · water down 17.3 m 0 of 12 keepsakes"
  tab.click("The tin")
  expect tab.count(css(".pair .print")) == 12 and tab.count(css(".pair .today")) == 12
  expect tab.texts(css(".recalled")) == occasions.map(it => "“{it.memory}”")
  expect tab.texts(css(".buried")) == List.filled(12, "Still in the silt")
  tab.press("escape")

  tab.click("Haytime, found")
  tab.click("Hold it up")
  wait(4500ms)
  face_the_keepsake(tab, world, 1)
  expect tab.count(css(".glint")) == 1
  tab.click("Walk on")
  move_to(tab, Pose { spot: world.keepsakes[1], heading: 0.0 }, village: 7)
  dig(tab, using: :button)
  expect text_of(tab, ".unearthed h2") == "The sickle"
  expect text_of(tab, "#keepsakes") == "1 of 12 keepsakes"
}

test "Go back opens a far picture's memory, and the player can then dig up its keepsake" {
  set_time_limit(120s)
  world = World(1)
  tab = start(found: first(11))
  expect text_of(tab, "#street") == "Waterside"
  tab.click("The tin")
  tab.click("Go back: Mam and me")
  expect tab.count(css(".tin")) == 0 and text_of(tab, "#street") == "Fell Road"
  wait(3s)
  expect tab.count(css("#past")) == 1 and not tab.is_visible("Walk on")
  wait(800ms)
  tab.click("Ask Gran")
  face_the_keepsake(tab, world, 0)
  expect tab.has_text(css(".guide"), "Forward") and tab.count(css(".glint")) == 1

  tab.click("Walk on")
  expect_on_the_viewpoint(tab, 0)
  expect text_of(tab, "#tally") == "11 of 12 found · water down 15.8 m 0 of 12 keepsakes"
  face_the_keepsake(tab, world, 0)
  walk_up_to_the_keepsake(tab, 0)
  dig(tab, using: :button)
  expect text_of(tab, ".unearthed h2") == "The scrubbing brush"
}

test "Go back shows the same past as lining the picture up does" {
  set_time_limit(120s)
  tab = open_memory(0)
  wait(3s)
  lined_up = sights(tab, "#past")
  hold_key(tab, "q", 1s)
  expect sights(tab, "#past") != lined_up
  go_back(tab, "Mam and me")
  expect sights(tab, "#past") == lined_up
    and text_of(tab, "#finds") == "1 of 12 found · water down 0.0 m"
}

// What a screen reader calls each picture's button.
fn trips_in(tab: BrowserTab) -> List<Text> {
  List
    .filled_by(12, id => css(".tin li:nth-child({id + 1}) button"))
    .filter(button => tab.count(button) > 0)
    .map(button => tab.name_of(button))
}

// Smithy Fold's road is at y = 239, and the lane runs almost straight down the plan there.
fn expect_on_the_lane_in_smithy_fold(tab: BrowserTab) {
  expect text_of(tab, "#street") == "Smithy Fold" and tab.count(css("#past")) == 0
  expect (spot_on_plan(tab) - vec2(-7.0, 239.0)).length() < 0.01
  expect degrees_on_plan(tab) == 273.0
}

test "Go to its street puts the player on the lane with that picture lowered, even after a reload" {
  set_time_limit(120s)
  tab = start(found: first(4), pose: viewpoint(0))
  tab.click("Our Peggy’s wedding, to find")
  tab.click("Hold it up")
  wait(1s)
  tab.click("The tin")
  expect trips_in(tab) == [
    "Go back: Mam and me",
    "Go back: Haytime",
    "Go back: Fetching water",
    "Go back: Miss Ward’s class",
    "Go to its street: New shoes for Bonny",
    "Go to its street: Our Peggy’s wedding",
  ]

  tab.click("Go to its street: New shoes for Bonny")
  expect tab.count(css(".tin")) == 0 and tab.count(css(".held")) == 0
  expect text_of(tab, ".hand h2") == "New shoes for Bonny, 1942"
  expect text_of(tab, "#finds") == "4 of 12 found · water down 5.8 m"
  expect_on_the_lane_in_smithy_fold(tab)
  tab.reload()
  expect_on_the_lane_in_smithy_fold(tab)
}

test "Go to its street leaves a memory, and a reload keeps the spot and shows all of the fall" {
  set_time_limit(120s)
  tab = open_memory(3)
  expect text_of(tab, "#finds") == "4 of 12 found · water down 4.3 m"
  tab.click("The tin")
  tab.click("Go to its street: Our Peggy’s wedding")
  expect_on_the_lane_in_smithy_fold(tab)
  expect text_of(tab, ".hand h2") == "Our Peggy’s wedding, 1944"
  expect text_of(tab, "#finds") == "4 of 12 found · water down 4.3 m"
  reload(tab)
  expect text_of(tab, "#finds") == "4 of 12 found · water down 5.8 m"
  expect spot_on_plan(tab).y == 239.0
  hold_key(tab, "w", 2s)
  expect spot_on_plan(tab).y < 236.0
}

test "Go to its street stops short of one that isn't uncovered, and the player sees it come back" {
  set_time_limit(120s)
  tab = open_memory(10)
  tab.click("The tin")
  tab.click("Go to its street: Locking up")
  expect text_of(tab, "#finds") == "11 of 12 found · water down 14.4 m"
  expect text_of(tab, "#street") == "Mill Lane" and tab.count(css("#past")) == 0
  expect text_of(tab, ".hand h2") == "Locking up, 1957" and tab.count(css(".held")) == 0

  // Mill Lane's road is at y = 71, where the lane bends toward the middle of the plan.
  expect (spot_on_plan(tab) - vec2(2.05, 71.0)).length() < 0.01 and degrees_on_plan(tab) == 260.0
  wait(5s)
  expect text_of(tab, "#finds") == "11 of 12 found · water down 15.7 m"
  wait(600ms)
  expect text_of(tab, "#finds") == "11 of 12 found · water down 15.8 m"
  tab.click("The tin")
  tab.click("Go to its street: Locking up")
  expect text_of(tab, "#street") == "Waterside" and spot_on_plan(tab).y == 47.0
}

test "water that's falling goes on from where it was, when the tin takes the player to its edge" {
  set_time_limit(120s)
  tab = open_memory(3)
  tab.click("Walk on")
  wait(2s)
  expect text_of(tab, "#finds") == "4 of 12 found · water down 4.5 m"
  tab.click("The tin")
  tab.click("Go to its street: Our Peggy’s wedding")
  expect text_of(tab, "#finds") == "4 of 12 found · water down 4.5 m"
  expect_on_the_lane_in_smithy_fold(tab)
  for drop in ["4.7", "5.0", "5.2", "5.5", "5.8", "5.8"] {
    wait(1s)
    expect text_of(tab, "#finds") == "4 of 12 found · water down {drop} m"
  }
}

test "Go back goes from one memory to another, and a reload returns to the second's viewpoint" {
  set_time_limit(120s)
  tab = start(found: first(4))
  go_back(tab, "Haytime")
  tab.click("Put aside")
  hold_key(tab, "d", 3s)
  go_back(tab, "Miss Ward’s class")
  expect text_of(tab, "#street") == "School Lane"
  expect text_of(tab, ".words p") == "“{occasions[3].memory}”"
  tab.click("Ask Gran")
  face_the_keepsake(tab, World(1), 3)
  expect text_of(tab, ".guide") == "Gran: “Forward, about 31 paces.”"
  glint = tab.bounding_box(css(".glint > g"))
  expect (glint.x + glint.width / 2.0).is_near(640.0, 4.0)

  if each(false, true) { tab.click("Walk on") }
  tab.reload()
  expect_on_the_viewpoint(tab, 3)
  expect tab.count(css("#past")) == 0
}

test "going somewhere drops a dig that's under way, and keeps the holes that are dug" {
  set_time_limit(120s)
  tab = start(found: first(4), pose: toward_the_keepsake(3))
  dig(tab, using: :button)
  walk_up_to_the_keepsake(tab, 3)
  tab.click("Dig")
  wait(500ms)
  if each(true, false) {
    go_back(tab, "Mam and me")
    tab.click("Walk on")
  } else {
    tab.click("The tin")
    tab.click("Go to its street: New shoes for Bonny")
  }

  wait(1s)
  expect holes_in(tab) == "The ruins, with 1 hole"
  expect text_of(tab, "#keepsakes") == "0 of 12 keepsakes"
}

test "going somewhere ends a walk to a tapped spot" {
  set_time_limit(120s)
  tab = start(found: first(4), pose: viewpoint(0))
  tap_the_ground(tab, 400, 520)
  wait(300ms)
  expect spot_on_plan(tab) != viewpoint(0).spot
  tab.click("The tin")
  tab.click("Go to its street: New shoes for Bonny")
  wait(1s)
  expect_on_the_lane_in_smithy_fold(tab)
}

test "going somewhere doesn't find a picture that was a moment from being matched" {
  set_time_limit(120s)
  tab = start(found: [0], pose: viewpoint(1))
  tab.click("Hold it up")
  wait(200ms)
  tab.click("The tin")
  tab.click(each("Go back: Mam and me", "Go to its street: Haytime"))
  wait(1s)
  expect text_of(tab, "#finds") == "1 of 12 found · water down 1.4 m"
}

test "a tab can go back to a picture that another finds, once the water has left its street" {
  set_time_limit(120s)
  tab = open_memory(3)
  tab.click("The tin")
  save_finds(tab, [0, 1, 2, 3, 5], dug: [0])
  wait(1s)
  expect not tab.is_visible("Go back: Our Peggy’s wedding")
  tab.click("Go to its street: New shoes for Bonny")
  tab.click("The tin")
  wait(5400ms)
  expect not tab.is_visible("Go back: Our Peggy’s wedding")
  wait(200ms)
  tab.click("Go back: Our Peggy’s wedding")
  wait(3800ms)
  expect text_of(tab, "#tally") == "5 of 12 found · water down 5.8 m 1 of 12 keepsakes"
  tab.click("Walk on")
  expect_on_the_viewpoint(tab, 5)
}

test "a new game's two buttons can be scrolled to and tapped in a small window" {
  set_time_limit(120s)
  tab = start()
  (width, height) = each((375, 553), (800, 280))
  tab.resize(width, height)
  for title in ["Haytime", "Mam and me"] {
    tab.tap("The tin")
    expect trips_in(tab) == ["Go to its street: Mam and me", "Go to its street: Haytime"]
    expect tab.bounding_box("Go to its street: {title}").height >= 44.0
    tab.tap("Go to its street: {title}")
    expect tab.count(css(".tin")) == 0 and tab.has_text(css(".hand h2"), title)
  }
}

test "the tin's buttons work by keyboard, and the keys then walk" {
  set_time_limit(120s)
  tab = start(found: first(4))
  tab.press("t")
  for _ in 0..5 { tab.press("tab") }
  expect tab.is_focused("Go to its street: New shoes for Bonny")
  tab.press(each("enter", "space"))
  expect tab.count(css(".tin")) == 0 and tab.count(css(".held")) == 0
  expect_on_the_lane_in_smithy_fold(tab)
  hold_key(tab, "w", 1s)
  expect spot_on_plan(tab).y < 238.5
}
