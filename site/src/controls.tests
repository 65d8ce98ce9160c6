import test_tabs { wait }
import ./helpers { spot_on_plan, start }

with test_tabs

test "a tap that's over before the next frame still moves the player" {
  set_time_limit(120s)
  tab = start()
  before = spot_on_plan(tab)
  tab.click("Step back")
  wait(300ms)
  expect spot_on_plan(tab) != before
}
