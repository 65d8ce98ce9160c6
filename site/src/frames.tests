import test_tabs { css, wait }
import ./helpers { hold_key, open_memory, save_finds, spot_on_plan, start, text_of }
import ./rules/camera { Pose }
import ./rules/world { World }
import ./village/story { occasions }

with test_tabs

test "a slow frame doesn't carry the player through a wall" {
  set_time_limit(120s)
  cottage = World(1).whole.subject_of(occasions[0]).axes
  tab = start(pose: Pose.facing(cottage.spot(1.1, 3.5), cottage.spot(1.1, 0.0)))
  tab.set_frame_rate(1)
  hold_key(tab, "w", 15s)

  // The cottage's front is 2.5 m from its middle.
  expect 2.5 < cottage.local(spot_on_plan(tab)).y < 3.2
}

test "the water waits from the very frame of a match, at ten frames a second" {
  set_time_limit(120s)
  tab = open_memory(11)
  expect text_of(tab, "#finds") == "12 of 12 found · water down 15.8 m"
  wait(2s)
  expect text_of(tab, "#finds") == "12 of 12 found · water down 15.8 m"
  tab.click("Walk on")
  wait(8s)
  expect text_of(tab, "#finds") == "12 of 12 found · water down 17.3 m"
}

// How far the water falls in half a second, in millimeters. The plan has the shore, to within 6 mm.
fn fall_in_half_a_second(frame_rate: Int) -> F64 {
  tab = start()
  tab.resize(320, 240)
  tab.set_frame_rate(frame_rate)
  wait(200ms)
  save_finds(tab, [0])
  wait(500ms)
  height = (tab.attribute(css(".plan .water"), "height") else "").to_float() else panic("no water")
  (309.5 - height) * 60.0
}

test "the water doesn't dawdle on a screen that has 144 frames a second" {
  set_time_limit(120s)
  expect fall_in_half_a_second(144) > 120.0
}

test "the water falls 260 mm a second, however fast the frames come" {
  set_time_limit(120s)
  expect fall_in_half_a_second(each(30, 60, 75, 90, 165, 360)).is_near(130.0, 10.0)
}
