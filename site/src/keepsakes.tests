import test_tabs { BrowserTab, becomes_true, css, wait }
import ./helpers { first, open_memory, start, text_of }
import ./rules/camera { Pose }
import ./rules/world { World }

with test_tabs

// In this window, a drag of 640 pixels turns the player by a radian.
fn face_the_keepsake(tab: BrowserTab, id: PictureId) {
  world = World(1)
  from = world.pictures[id].viewpoint
  pixels = 640.0 * from.turn_to(Pose.facing(from.spot, world.keepsakes[id]))
  for _ in 0..4 {
    tab.point_at(css(".stage"), 640, 300)
    tab.pointer_down()
    tab.point_at(css(".stage"), 640.0 + pixels / 4.0, 300)
    tab.pointer_up()
  }
}

test "a keepsake glints in its memory, where Gran points the way and the player can walk to it" {
  set_time_limit(120s)
  tab = open_memory(3)
  expect text_of(tab, ".guide").starts_with("Something glints") and tab.count(css(".glint")) == 0
  tab.press("g")
  expect text_of(tab, ".guide") == "Gran: “Turn to your right, love.”"
  face_the_keepsake(tab, 3)

  // It's 18.3 m along the street from the viewpoint, and 14.4 m down.
  expect text_of(tab, ".guide") == "Gran: “Forward, about 31 paces.”"
  glint = tab.bounding_box(css(".glint > g"))
  expect (glint.x + glint.width / 2.0).is_near(640.0, 4.0)
  tab.key_down("w")
  expect becomes_true(10s, () => tab.has_text(css(".guide"), "It’s at your feet."))
  tab.key_up("w")
}

test "nothing glints in the ruins, or in the village as it was" {
  set_time_limit(120s)
  world = World(1)
  tab = start(
    found: first(12),
    pose: Pose.facing(world.pictures[3].viewpoint.spot, world.keepsakes[3]),
  )
  tab.click("Miss Ward’s class, found")
  expect tab.count(css(".glint")) == 0
  tab.click("Walk it as it was")
  wait(4s)
  expect tab.count(css(".glint")) == 0
}
