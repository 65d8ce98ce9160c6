import test_tabs { css, wait }
import ./helpers {
  expect_on_the_viewpoint, hold_key, open_memory, sights, start, tap_the_ground, text_of, viewpoint,
}

with test_tabs

test "a memory holds the player on the spot until it has faded in" {
  set_time_limit(120s)
  tab = start(pose: viewpoint(0))
  tab.click("Hold it up")
  wait(2s)
  before = sights(tab, "#present")
  hold_key(tab, "w", 500ms)
  tap_the_ground(tab, 100, 650)
  wait(900ms)
  expect sights(tab, "#present") == before and tab.count(css(".pad")) == 0
}

test "the player walks in a memory while the water waits, and walks on from the viewpoint" {
  set_time_limit(120s)
  tab = open_memory(0)
  before = sights(tab, "#past")
  match each("keys", "pad", "ground") {
    "keys" => hold_key(tab, "d", 2s)
    "pad" => {
      tab.finger_down("Step right", 20, 20)
      wait(2s)
      tab.finger_up()
    }
    else => {
      tap_the_ground(tab, 100, 600)
      wait(2s)
    }
  }

  expect sights(tab, "#past") != before
  hold_key(tab, "q", 1s)
  expect text_of(tab, "#finds") == "1 of 12 found · water down 0.0 m"
  tab.click("Walk on")
  wait(8s)
  expect_on_the_viewpoint(tab, 0)
  expect text_of(tab, "#finds") == "1 of 12 found · water down 1.4 m"
}

test "Gran's words can be put aside, and brought back" {
  set_time_limit(120s)
  tab = open_memory(0)
  words = "“{occasions[0].memory}”"
  tab.click("Put aside")
  expect not tab.is_visible(words) and tab.is_visible("Walk on")
  tab.click("Gran’s words")
  expect tab.is_visible(words)
}
