import test_tabs { BrowserTab, css, wait }
import ./helpers { start }

with test_tabs

test "the page shows a blue sky over brown mud, and the lane leads down to the water" {
  set_time_limit(120s)
  tab = start()
  (sky, mud) = (tab.color_at(css("#present"), 640, 5), tab.color_at(css("#present"), 640, 700))
  expect sky.b > sky.r and mud.r > mud.b
  tab.key_down("w")
  wait(8s)
  water = tab.color_at(css("#present"), 640, 700)
  expect water.b > water.r
  expect tab.texts(css("#street")) == ["Fell Road"]
}

test "a picture can be held up only if its street is out of the water" {
  set_time_limit(120s)
  tab = start()
  expect tab.count(css(".thumbnail.waiting")) == 2 and tab.count(css(".thumbnail.drowned")) == 10
  tab.click("Hold it up")
  expect tab.count(css(".ring")) >= 3
  tab.click("Fetching water, under water")
  expect tab.texts(css(".hand h2")) == ["Fetching water, 1938"]
  expect tab.count(css(".ring")) == 0 and tab.is_disabled("Hold it up")
}

test "the prints are sepia, and the one in the hand changes with the choice" {
  set_time_limit(120s)
  tab = start()
  wait(2s)
  print = css(".hand .print")
  first = [20.0, 80.0, 130.0].map(y => tab.color_at(print, 150, y))
  expect first.all(color => color.r > color.g > color.b)
  tab.click("Haytime, to find")
  expect [20.0, 80.0, 130.0].map(y => tab.color_at(print, 150, y)) != first
}

fn expect_panels_apart(tab: BrowserTab, width: Int, height: Int) {
  tab.resize(width, height)
  boxes = tab.bounding_boxes(
    css(".held, .guide, .hand figure, .hand .actions, .album, .pad, .plan, .tools")
  )
  for i, box in boxes {
    expect box.x >= 0.0 and box.x + box.width <= F64(width)
    expect box.y >= 0.0 and box.y + box.height <= F64(height)
    expect not boxes[..i].any(other => other.overlaps(box))
  }
}

test "the panels keep clear of the held print, on a laptop, a tablet and a phone either way up" {
  set_time_limit(120s)
  tab = start()
  tab.set_reduced_motion(true)
  tab.click("Hold it up")
  for (width, height) in [(1366, 650), (1024, 768), (768, 1024), (375, 667), (844, 390)] {
    expect_panels_apart(tab, width, height)
  }
}

test "the panels keep apart in small windows, whether the print is held up or not" {
  set_time_limit(240s)

  // The picture that's next has the longest note.
  tab = start(found: [0, 1, 2])
  tab.set_reduced_motion(true)
  if each(false, true) { tab.click("Hold it up") }
  for width in [320, 360, 390, 430, 540] {
    for height in [550, 620, 680, 740, 750, 900] { expect_panels_apart(tab, width, height) }
  }

  for width in [640, 740, 932] {
    for height in [320, 420, 560, 570, 630] { expect_panels_apart(tab, width, height) }
  }
}

test "the guide doesn't cover the picture's note on a phone whose browser shows its bars" {
  set_time_limit(120s)
  tab = start()
  tab.resize(375, 553)
  expect not tab.bounding_box(css(".guide")).overlaps(tab.bounding_box(css(".hand p")))
}

test "a touch that's interrupted doesn't leave the player walking" {
  set_time_limit(120s)
  tab = start(found: [0, 1])
  tab.finger_down("Step back", 20, 20)
  tab.cancel_touch()
  wait(2s)
  expect tab.texts(css("#street")) == ["School Lane"]
  tab.finger_down("Step back", 20, 20)
  wait(1500ms)
  expect tab.texts(css("#street")) == ["Well Lane"]
}

test "clicking about at random breaks nothing" {
  set_time_limit(240s)
  start(found: [0]).run_random_steps(30)
}

test "leaving the tab lets go of the keys" {
  set_time_limit(120s)
  tab = start(found: [0, 1])
  tab.key_down("s")
  tab.hide()
  tab.show()
  wait(2s)
  expect tab.texts(css("#street")) == ["School Lane"]
}
