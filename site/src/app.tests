import test_tabs { BoundingBox, BrowserTab, css, wait }
import vectors { vec2 }
import ./helpers {
  dig, do_as_gran_says, face_the_keepsake, first, open_memory, start, text_of, wait_for_the_dig,
  walk_up_to_the_keepsake,
}
import ./rules/camera { Pose }
import ./rules/world { World }
import ./village/story { occasions }

with test_tabs

test "the page shows a blue sky over brown mud, and the lane leads down to the water" {
  set_time_limit(120s)
  tab = start()
  (sky, mud) = (tab.color_at(css("#present"), 640, 5), tab.color_at(css("#present"), 640, 700))
  expect sky.b > sky.r and mud.r > mud.b
  tab.key_down("w")
  wait(8s)
  water = tab.color_at(css("#present"), 640, 700)
  expect water.b > water.r
  expect tab.texts(css("#street")) == ["Fell Road"]
}

const panels = [
  ".heading", "#street", "#tally", ".held", ".guide", ".ending", ".hand figure", ".hand .actions",
  ".album", ".words", ".memory .actions", ".kit", ".pad", ".plan", ".tools",
]

// An upright window has its tools on the heading's backing too.
const on_the_heading = ["#street", "#tally", ".tools"]

fn layout_faults(tab: BrowserTab, width: Int, height: Int) -> List<Text> {
  tab.resize(width, height)
  var boxes = List<(Text, BoundingBox)>(), faults = List<Text>()
  for panel in panels.filter(it => tab.is_visible(css(it))) {
    for box in tab.bounding_boxes(css(panel)) {
      fits = box.x >= 0.0
        and box.x + box.width <= F64(width)
        and box.y >= 0.0
        and box.y + box.height <= F64(height)
      if not fits { faults.push("{panel} is cut off") }
      for (name, other) in boxes {
        if name == ".heading" and on_the_heading.has(panel) { continue }
        if other.overlaps(box) { faults.push("{panel} covers {name}") }
      }

      boxes.push((panel, box))
    }
  }

  faults.map(fault => "{fault} at {width} by {height}")
}

test "the panels keep clear of the held print, on a laptop, a tablet and a phone either way up" {
  set_time_limit(120s)
  tab = start()
  tab.set_reduced_motion(true)
  tab.click("Hold it up")
  for (width, height) in [(1366, 650), (1024, 768), (768, 1024), (375, 667), (844, 390)] {
    expect layout_faults(tab, width, height) == []
  }
}

type Screen = print_down | print_up | memory | walked_on | ending | her_door

// Each is shown with the longest note, memory or guide that it can have.
fn open_screen(screen: Screen) -> BrowserTab {
  tab = match screen {
    :print_down | :print_up => start(found: first(3))
    :memory => open_memory(11)
    :walked_on => open_memory(5)
    :ending => open_memory(11)
    :her_door => {
      door = World(1).whole.front_door()
      start(found: first(12), pose: Pose.facing(door + vec2(0.0, 1.0), door), dug: first(12))
    }
  }

  tab.set_reduced_motion(true)
  match screen {
    :print_up => tab.click("Hold it up")
    :walked_on | :ending => {
      tab.click("Walk on")
      wait(8s)
    }
    :her_door => for button in ["Walk it as it was", "Use her key"] { tab.click(button) }
    else => {}
  }

  tab
}

test "the panels keep apart in small windows, on every screen" {
  set_time_limit(240s)
  tab = open_screen(each(Screen.all))
  var sizes: List<(Int, Int)> = [(800, 280), (375, 553), (1280, 800), (1366, 570)]
  for width in [320, 360, 390, 430, 540] {
    for height in [550, 620, 680, 740, 750, 900] { sizes.push((width, height)) }
  }

  for width in [640, 740, 932] {
    for height in [320, 420, 560, 570, 630] { sizes.push((width, height)) }
  }

  expect sizes.flat_map(((width, height)) => layout_faults(tab, width, height)) == []
}

test "the longest street's name stays on the heading's backing, clear of the held print" {
  set_time_limit(120s)
  tab = start(found: first(6))
  tab.set_reduced_motion(true)
  tab.click("Hold it up")
  expect tab.texts(css("#street")) == ["Post Office Row"]
  for (width, height) in [(320, 550), (640, 320), (640, 570), (800, 280), (932, 630), (1280, 800)] {
    expect layout_faults(tab, width, height) == []
    expect not tab.overflows_horizontally(css(".heading"))
  }
}

test "Dig and The tin can be tapped in a strip of a window, on a phone and on a laptop" {
  set_time_limit(240s)
  screen = each(Screen.print_down, Screen.print_up, Screen.memory)
  tab = open_screen(screen)
  for (width, height) in [(800, 280), (375, 553), (1280, 800)] {
    tab.resize(width, height)
    tab.tap("Dig")
    expect tab.has_text(css(".guide"), if screen == :memory { "Not here" } else { "Digging…" })
    wait_for_the_dig()
    tab.tap("The tin")
    tab.tap("Close the tin")
  }
}

test "a ring's label is large enough to read on a phone, and is all on its dark backing" {
  set_time_limit(120s)
  tab = open_screen(:print_up)
  for (width, height) in [(375, 553), (800, 280), (1280, 800)] {
    tab.resize(width, height)
    backings = tab.bounding_boxes(css(".held rect"))
    expect tab.texts(css(".held text")) == ["eaves", "window", "window", "gatepost"]
    for i, text in tab.bounding_boxes(css(".held text")) {
      expect text.height >= 14.0 and text.x >= backings[i].x
      expect text.x + text.width <= backings[i].x + backings[i].width
    }
  }
}

test "the guide doesn't cover the picture's note on a phone whose browser shows its bars" {
  set_time_limit(120s)
  tab = start()
  tab.resize(375, 553)
  expect not tab.bounding_box(css(".guide")).overlaps(tab.bounding_box(css(".hand p")))
}

test "a touch that's interrupted doesn't leave the player walking" {
  set_time_limit(120s)
  tab = start(found: [0, 1])
  tab.finger_down("Step back", 20, 20)
  tab.cancel_touch()
  wait(2s)
  expect tab.texts(css("#street")) == ["School Lane"]
  tab.finger_down("Step back", 20, 20)
  wait(1500ms)
  expect tab.texts(css("#street")) == ["Well Lane"]
}

test "clicking about at random breaks nothing" {
  set_time_limit(240s)
  start(found: [0]).run_random_steps(30)
}

test "leaving the tab lets go of the keys" {
  set_time_limit(120s)
  tab = start(found: [0, 1])
  tab.key_down("s")
  tab.hide()
  tab.show()
  wait(2s)
  expect tab.texts(css("#street")) == ["School Lane"]
}

test "README.md's example goes from a new game to the first picture and its keepsake" {
  set_time_limit(10m)
  tab = start()

  // A small window is quicker to paint.
  tab.resize(320, 240)
  expect text_of(tab, "#street") == "Fell Road" and text_of(tab, ".hand h2") == "Mam and me, 1935"
  tab.press("g")
  expect text_of(tab, ".guide") == "Gran: “Turn to your right, love.”"
  do_as_gran_says(tab)
  expect text_of(tab, ".guide") == "Gran: “That’s the very spot. Hold it up, and keep still.”"
  tab.press("space")
  wait(4500ms)
  expect text_of(tab, "#finds").starts_with("1 of 12 found")
  tab.press("g")
  do_as_gran_says(tab)
  expect text_of(tab, ".guide") == "Gran: “It’s at your feet. Remember the stones.”"
  tab.click("Walk on")
  expect tab.has_text(css(".guide"), "The water is falling. Well Lane is coming back.")

  // The barn's end wall is 5 m from its middle, and a pace is 0.75 m.
  barn = World(1).ruins.subject_of(occasions[1]).axes
  for paces_downhill in [1.0, 2.0] {
    described = barn.spot(-5.0 - 2.0 * 0.75, -paces_downhill * 0.75)
    expect (described - World(1).keepsakes[0]).length() < 0.6
  }

  tab.resize(1280, 800)
  face_the_keepsake(tab, World(1), 0)
  tab.resize(320, 240)
  walk_up_to_the_keepsake(tab, 0)
  dig(tab)
  expect text_of(tab, ".unearthed h2") == "The scrubbing brush"
  tab.click("Put it in the tin")
  expect text_of(tab, "#keepsakes") == "1 of 12 keepsakes"
}
