import json { Json }
import test_tabs { BrowserTab, wait }
import vectors { vec2 }
import ./helpers { spot_on_plan, start }
import ./rules/camera { Pose }

with test_tabs

test "a tap that's over before the next frame still moves the player" {
  set_time_limit(120s)
  tab = start()
  before = spot_on_plan(tab)
  tab.click("Step back")
  wait(300ms)
  expect spot_on_plan(tab) != before
}

data SavedPose { x: F64, y: F64, heading: F64 }
SavedPose is Json

// A pose is saved only once the player has come to rest.
fn resting_pose(tab: BrowserTab) -> Pose {
  wait(700ms)
  saved = json.decode<SavedPose>(tab.stored(:local, "footprints") else panic("no pose is saved"))
  Pose { spot: vec2(saved.x, saved.y), heading: saved.heading }
}

// A nudge is large enough to see, and smaller than the 18 units that a match allows at 10 m.
fn expect_nudge(tab: BrowserTab, move: Move, tap: fn()) {
  before = resting_pose(tab)
  tap()
  after = resting_pose(tab)
  step = after.spot - before.spot
  expect step.dot(before.forward()).is_near(0.05 * move.ahead, 0.04 * move.ahead.abs() + 0.000001)
  expect step.dot(before.right()).is_near(0.05 * move.aside, 0.04 * move.aside.abs() + 0.000001)
  expect before.turn_to(after).is_near(0.012 * move.turn, 0.008 * move.turn.abs() + 0.000001)
}

test "the briefest tap on any key or arrow is a nudge that way, however fast the frames come" {
  set_time_limit(240s)
  tab = start()
  tab.set_frame_rate(each(10, 60))
  keys: List<(Text, Move)> = [
    ("w", :forward), ("up", :forward), ("s", :back), ("down", :back), ("a", :left), ("d", :right),
    ("q", :turn_left), ("left", :turn_left), ("e", :turn_right), ("right", :turn_right),
  ]

  for (key, move) in keys { expect_nudge(tab, move, () => tab.press(key)) }
  for move in Move.all { expect_nudge(tab, move, () => tab.click(move.label)) }
  expect_nudge(tab, :left, () => tab.tap("Step left"))
}
