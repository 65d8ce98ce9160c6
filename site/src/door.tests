import math { tau }
import random
import test_tabs { BrowserTab, becomes_true, css, wait }
import ./geometry { Axes }
import ./helpers {
  expect_on_the_viewpoint, first, go_back, hold_key, is_misty, save_finds, spot_on_plan, start,
  text_of,
}
import ./paint/color { rgb }
import ./paint/fittings { open_door_faces }
import ./paint/lens { Layout, Lens }
import ./rules/camera { Pose }
import ./rules/door { doorstep }
import ./rules/visit { Visit }
import ./rules/walking { has_room }
import ./rules/world { PictureId, World }
import ./village/feature { is_in_sight }
import ./village/story { occasions }
import ./village/valley { street_at }
import ./village/village { Village }

with test_tabs

// Her house's front is 2.8 m from its middle.
fn before_her_door(distance: F64) -> Pose {
  house = World(1).whole.subject_of(occasions[11]).axes
  Pose.facing(house.spot(0.0, 2.8 + distance), house.origin)
}

fn at_home(keepsakes: Size, pose: Pose) -> BrowserTab {
  tab = start(found: first(12), pose: pose, dug: first(keepsakes))
  expect not tab.is_visible("Use her key")
  tab.click("Walk it as it was")
  tab
}

test "at her door, a player is told how many keepsakes are missing, and the ending points there" {
  set_time_limit(120s)
  tab = at_home(0, before_her_door(1.9))
  expect text_of(tab, ".guide") == "Her key won’t turn yet: 12 keepsakes are missing."
  save_finds(tab, first(12), dug: first(11))
  expect text_of(tab, ".guide") == "Her key won’t turn yet: one keepsake is missing."
  expect not tab.is_visible("Use her key")
  tab.click("Back to the ruins")
  expect tab.has_text(
    css(".ending"),
    "With all twelve keepsakes, her key opens her door on Waterside",
  )
}

test "with all twelve, her key opens her door, and Gran has a last word" {
  set_time_limit(120s)
  tab = at_home(12, Pose { ..before_her_door(1.9), heading: each(-1.57, 1.57) })
  wait(4s)
  expect tab.color_at(css("#past"), 680, 400).r < 200
  tab.click("Use her key")
  wait(200ms)
  lamplight = tab.color_at(css("#past"), 680, 400)
  expect lamplight.r > 240 and lamplight.b < 180
  expect text_of(tab, ".words p") == "“{last_word}”" and not tab.is_visible("Use her key")
  tab.click("Back to the ruins")
  tab.click("Walk it as it was")
  expect tab.is_visible("Use her key") and tab.count(css(".words")) == 0
}

test "her key isn't offered at 2.1 m, at her back door or at a neighbor's" {
  set_time_limit(120s)
  neighbor = World(1).whole.structures
      .first_where(it => it.kind == :cottage and street_at(it.axes.origin) == 11)
    else panic("she has no neighbor")
  next_door = Pose.facing(neighbor.axes.spot(0.0, 3.5), neighbor.axes.origin)
  tab = at_home(12, each(before_her_door(2.1), before_her_door(-6.2), next_door))
  expect not tab.is_visible("Use her key")
  expect text_of(tab, ".guide") == "Her house is on Waterside, with the pram outside."
}

test "Gran's last word can be put aside, clear of the hearth, and brought back" {
  set_time_limit(120s)
  tab = at_home(12, before_her_door(1.9))
  for button in ["Use her key", "Put aside"] { tab.click(button) }
  expect not tab.is_visible("“{last_word}”")
  for (width, height) in [(1280, 800), (375, 553), (800, 280)] {
    tab.resize(width, height)
    words = tab.bounding_box(css(".words"))
    expect words.x + words.width < 0.45 * F64(width)
  }

  tab.click("Gran’s words")
  expect tab.is_visible("“{last_word}”")
}

test "the tin goes from her open door to a memory, and the door is shut when the player returns" {
  set_time_limit(240s)
  tab = at_home(12, before_her_door(1.9))
  for button in ["Use her key", "Put aside"] { tab.click(button) }
  go_back(tab, "Haytime")
  expect text_of(tab, ".words h2") == "Haytime, 1937"

  // The mist that's 35 m to the right is 21.3 m from the sickle, and the last steps slide along it.
  hold_key(tab, "d", 11s)
  tab.press("g")
  tab.key_down("q")
  expect becomes_true(3s, () => tab.has_text(css(".guide"), "Forward, about 29 paces."))
  tab.key_up("q")
  expect not is_misty(tab.color_at(css("#past"), 640, 480))
  hold_key(tab, "e", 2s)
  expect is_misty(tab.color_at(css("#past"), 640, 480))
  tab.click("Walk on")
  expect_on_the_viewpoint(tab, 1)

  go_back(tab, "Locking up")
  for button in ["Walk on", "Walk it as it was"] { tab.click(button) }
  hold_key(tab, "w", 4s)
  expect tab.count(css(".words")) == 0
  tab.click("Use her key")
  expect tab.is_visible("“{last_word}”")
}

// Only the flame is this orange.
fn shows_the_fire(tab: BrowserTab, width: Int, height: Int) -> Bool {
  spacing = F64(height) / 45.0
  for row in reverse 22..45 {
    for column in -6..=6 {
      color =
        tab.color_at(css("#past"), F64(width) / 2.0 + F64(column) * spacing, F64(row) * spacing)
      if color.r > 240 and 150 < color.g < 175 and color.b < 60 { return true }
    }
  }

  false
}

test "the fire shows wherever her key is used, and the player can walk away" {
  set_time_limit(240s)
  house = World(1).whole.home().axes
  (aside, out) = each((0.0, 0.29), (0.0, 1.0), (0.0, 1.9), (1.5, 0.29))
  tab = at_home(12, Pose.facing(house.spot(aside, 2.8 + out), house.origin))
  for button in ["Use her key", "Put aside"] { tab.click(button) }
  for (width, height) in [(1280, 720), (375, 553), (800, 280)] {
    tab.resize(width, height)
    wait(200ms)
    expect shows_the_fire(tab, width, height)
  }

  hold_key(tab, "s", 2s)
  tab.click("Back to the ruins")
  expect house.local(spot_on_plan(tab)).y > 2.8 + 5.0
}

type Across = Int where 320 <= it <= 5120
type Down = Int where 280 <= it <= 2880

test "in any village and window, the whole fire is in view from wherever her key is offered" (
  seed: u32,
  width: Across,
  height: Down,
) {
  set_time_limit(120s)
  var rng = random.new(seed)
  whole = Village(edit rng)
  (door, all) = (whole.front_door(), first(12).map(id => PictureId(id)))
  fire = open_door_faces(whole.home()).first_where(face => face.color == rgb(0xf08a2c))
    else panic("no fire")
  for _ in 0..20 {
    spot = Axes(door, tau * rng.float()).spot(2.0 * rng.float(), 0.0)
    if not has_room(spot, whole) { continue }
    var visit = Visit(1, all, Pose { spot, heading: tau * rng.float() }, dug: all)
    visit.head_for(door)
    visit.look_in(whole)
    visit.walk([], 0.1, whole)

    pose = visit.walker.pose
    lens = Lens(pose, Layout.of_window(F64(width), F64(height)))
    for point in fire.polygons[0] {
      place = lens.project(point)
      expect lens.depth(point) > 0.0 and 0.0 < place.x < lens.width and 0.0 < place.y < lens.height
      expect is_in_sight(point, pose.eye(), whole, clearance: 0.12)
    }

    // The player is still at her door, and can back away to the road.
    expect doorstep(visit.progress, door, pose.spot) == :ready
    for _ in 0..20 { visit.walk([:back], 0.1, whole) }
    expect (visit.walker.pose.spot - door).length() > 5.0
  }
}

test "going home from inside a ruin doesn't shut the player in" {
  set_time_limit(120s)
  indoors = World(1).whole.subject_of(occasions[0]).axes.origin
  tab = start(found: first(12), pose: Pose { spot: indoors, heading: 0.0 })
  tab.click("Walk it as it was")
  wait(1s)
  before = tab.stored(:local, "footprints")
  hold_key(tab, "w", 300ms)
  wait(1s)
  expect tab.stored(:local, "footprints") != before
}

test "at home the doors are shut" {
  set_time_limit(120s)
  cottage = World(1).whole.subject_of(occasions[0]).axes
  tab = start(found: first(12), pose: Pose.facing(cottage.spot(0.0, 3.0), cottage.origin))
  tab.click("Walk it as it was")
  hold_key(tab, "w", 1s)
  tab.click("Back to the ruins")

  // The cottage's front is 2.5 m from its middle.
  expect spot_on_plan(tab).y > cottage.origin.y + 2.5
}
