import test_tabs { BrowserTab, css, wait }
import ./helpers {
  drag_across, first, hold_key, is_misty, open_memory, save_finds, sights, start, text_of,
  viewpoint,
}
import ./rules/world { World }

with test_tabs

// On the lane below Fell Road, a step from the first shore.
const at_the_shore = Pose.facing(vec2(-6.5, 295.0), vec2(-3.0, 275.0))

fn is_stone(tab: BrowserTab, canvas: Str, x: F64, y: F64) -> Bool {
  tab.color_at(css(canvas), x, y).g < 165
}

test "the top of the cross is under its ring, both in the print and in the ruins" {
  set_time_limit(120s)
  cross = World(1).pictures[6]
  tab = start(found: [0, 1, 2, 3, 4, 5], pose: viewpoint(6))
  wait(2s)
  tab.click("Hold it up")
  (x, y) = (F64(cross.marks[0].place.x) * 0.8, F64(cross.marks[0].place.y) * 0.8)
  wait(1s)

  // In this window the frame is 720 pixels wide, and its corner is at (280, 120).
  frame = tab.bounding_box(css(".held"))
  expect (frame.x, frame.y, frame.width) == (280.0, 120.0, 720.0)
  for (canvas, left, top) in [("#present", 280.0, 120.0), (".held .print", 0.0, 0.0)] {
    expect [-6.0, 6.0].any(aside => is_stone(tab, canvas, left + x + aside, top + y + 6.0))
    expect not is_stone(tab, canvas, left + x, top + y - 6.0)
  }
}

test "the water on the canvas gives way to mud" {
  set_time_limit(120s)
  tab = start(pose: at_the_shore)
  water = tab.color_at(css("#present"), 640, 650)
  save_finds(tab, [0])
  wait(3s)
  mud = tab.color_at(css("#present"), 640, 650)
  expect water.b > water.r and mud.r > mud.b
}

test "a click on the ground walks there, and a drag that ends there doesn't" {
  set_time_limit(120s)
  tab = start(found: [0], pose: at_the_shore)
  for (from, street) in [(600.0, "Fell Road"), (640.0, "Well Lane")] {
    drag_across(tab, from, 640, 680)
    wait(2s)
    expect text_of(tab, "#street") == street
  }
}

test "the bridge's arches don't show through its ramp" {
  set_time_limit(120s)
  tab = start(found: first(12))
  wait(1s)
  expect tab.color_at(css("#present"), 630, 424) == tab.color_at(css("#present"), 630, 400)
}

test "a player who hasn't moved sees the new ruins when another tab begins a new village" {
  set_time_limit(120s)
  tab = start()
  wait(3s)
  before = sights(tab, "#present")
  save_finds(tab, [], village: 2)
  wait(1s)
  expect sights(tab, "#present") != before
}

type Change = village | water | step | turn | window | screen

test "whatever changes, the canvas comes to show just what a reload would paint" {
  set_time_limit(120s)
  tab = start()
  wait(3s)
  look = (tab.attribute(css("#present"), "width"), sights(tab, "#present"))
  match each(Change.all) {
    :village => save_finds(tab, [], village: 2)
    :water => save_finds(tab, [0])
    :step => hold_key(tab, "a", 1s)
    :turn => hold_key(tab, "q", 1s)
    :window => tab.resize(1200, 700)
    :screen => tab.resize(1280, 800, pixel_ratio: 1.25)
  }

  wait(9s)
  changed = (tab.attribute(css("#present"), "width"), sights(tab, "#present"))
  tab.reload()
  wait(3s)
  expect changed == (tab.attribute(css("#present"), "width"), sights(tab, "#present"))
  expect changed != look
}

test "someone who walks downhill in the first memory is stopped by mist, and the water waits" {
  set_time_limit(120s)
  tab = open_memory(0)
  expect not is_misty(tab.color_at(css("#past"), 640, 480))

  // This goes along to the lane, which is between the buildings.
  hold_key(tab, "a", 3s)
  hold_key(tab, "w", 7s)
  expect is_misty(tab.color_at(css("#past"), 640, 480))
  hold_key(tab, "w", 3s)
  expect is_misty(tab.color_at(css("#past"), 640, 480))
  expect text_of(tab, "#finds") == "1 of 12 found · water down 0.0 m"
}
