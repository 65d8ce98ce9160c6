import test_tabs { BoundingBox, BrowserTab, css, wait }
import ./helpers { first, reload, save_finds, spot_on_plan, start, text_of, viewpoint }

with test_tabs

const question = "Start again in another village?"
const finished = "12 of 12 found · water down 17.3 m|12 of 12 keepsakes"

fn tally(tab: BrowserTab) -> Text { text_of(tab, "#finds, #keepsakes") }

// Finishes the game, and then chooses "Another village".
fn open_the_question(is_in_help: Bool = false) -> BrowserTab {
  tab = start(found: first(12), dug: first(12))
  if is_in_help { tab.click("How to play") }
  tab.click(
    css(if is_in_help { ".welcome button" } else { ".ending button" }, text: "Another village")
  )
  expect tab.is_visible(question)
  tab
}

test "Cancel keeps a finished game, and its save" {
  set_time_limit(120s)
  tab = open_the_question()
  tab.click("Cancel")
  reload(tab)
  expect tally(tab) == finished
}

test "Escape closes the question in the help, and keeps a finished game" {
  set_time_limit(120s)
  tab = open_the_question(is_in_help: true)
  tab.press("escape")
  expect not tab.is_visible(question)
  expect tally(tab) == finished
}

test "a reload drops the question, and keeps a finished game" {
  set_time_limit(120s)
  tab = open_the_question()
  reload(tab)
  expect not tab.is_visible(question)
  expect tally(tab) == finished
}

test "a yes leaves a finished game for the next village, with nothing found or dug up" {
  set_time_limit(120s)
  tab = open_the_question()
  wait(3s)
  tab.click("Start again")
  expect tally(tab) == "0 of 12 found · water down 0.0 m|0 of 12 keepsakes"
  expect tab.stored(:local, "finds") == `{"village":2,"found":[],"dug":[]}`
}

// Taps a spot in the window, whatever is on top there.
fn tap_at(tab: BrowserTab, x: F64, y: F64) {
  layers = [css("dialog[open]:not(.welcome)"), css(".welcome"), css("main")]
  top = layers.first_where(layer => tab.count(layer) > 0) else panic("there's no page")
  box = tab.bounding_box(top)
  tab.finger_down(top, x - box.x, y - box.y)
  tab.finger_up()
}

test "two taps on Another village don't leave it, but a yes to the question does" {
  set_time_limit(120s)
  tab = start(found: first(11))
  tab.resize(800, 280)
  tab.click("How to play")
  wait(1s)
  for _ in 0..2 {
    tap_at(tab, 536.0, 200.0)
    wait(600ms)
  }

  expect text_of(tab, "#finds") == "11 of 12 found · water down 15.8 m"
  if each(true, false) {
    tab.reload()
    expect text_of(tab, "#finds") == "11 of 12 found · water down 15.8 m"
  } else {
    wait(2s)
    tap_at(tab, 536.0, 200.0)
    expect tab.stored(:local, "finds") == `{"village":2,"found":[],"dug":[]}`
  }
}

// The point of a box that's nearest to the middle of another, and not on its rounded edge.
fn nearest_point(box: BoundingBox, other: BoundingBox) -> (F64, F64) {
  (
    (other.x + other.width / 2.0).clamp(box.x + 3.0, box.x + box.width - 3.0),
    (other.y + other.height / 2.0).clamp(box.y + 3.0, box.y + box.height - 3.0),
  )
}

test "a second tap on the same spot is never a yes, in the help or the ending, at any size" {
  set_time_limit(8m)
  tab = start(found: first(12))
  tab.set_reduced_motion(true)
  tab.set_frame_rate(1)
  is_in_help = each(true, false)
  if is_in_help { tab.click("How to play") }
  button =
    css(if is_in_help { ".welcome button" } else { ".ending button" }, text: "Another village")
  var sizes: List<(Int, Int)> = [
    (800, 280), (1280, 280), (1280, 800), (320, 550), (375, 553), (540, 560),
  ]
  for width in [640, 800, 1100] {
    for height in [320, 340, 380, 570] { sizes.push((width, height)) }
  }

  for (width, height) in sizes {
    tab.resize(width, height)
    tab.click(button)
    yes = tab.bounding_box("Start again")
    wait(2s)
    tab.click("Cancel")
    (x, y) = nearest_point(tab.bounding_box(button), yes)

    // A finger doesn't come down on quite the same pixel twice.
    (toward_x, toward_y) = nearest_point(yes, BoundingBox { x, y, width: 0.0, height: 0.0 })
    for (pause, slip) in [(600ms, 0.0), (1950ms, 0.0), (600ms, 15.0)] {
      wait(1s)
      tap_at(tab, x, y)
      expect tab.is_visible("Start again")
      wait(pause)
      tap_at(tab, toward_x.clamp(x - slip, x + slip), toward_y.clamp(y - slip, y + slip))
      expect (width, height, text_of(tab, "#finds"))
        == (width, height, "12 of 12 found · water down 17.3 m")
      wait(2s)
      if tab.is_visible("Cancel") { tab.click("Cancel") }
    }
  }
}

test "a yes by keyboard counts at once, even after a tap" {
  set_time_limit(120s)
  tab = start(found: first(12))
  tab.tap("Another village")
  expect tab.is_focused("Cancel")
  for key in ["tab", "enter"] { tab.press(key) }
  expect tab.stored(:local, "finds") == `{"village":2,"found":[],"dug":[]}`
}

test "the question stops a walk, which doesn't go on after a no" {
  set_time_limit(120s)
  tab = start(found: first(12), pose: viewpoint(11))
  tab.key_down("a")
  wait(1s)
  spot = spot_on_plan(tab)
  expect spot != viewpoint(11).spot
  tab.click("Another village")
  wait(1s)
  expect spot_on_plan(tab) == spot
  tab.click("Cancel")
  wait(1s)
  expect spot_on_plan(tab) == spot
}

test "another village is begun only if the player agrees, and it has its own pictures" {
  set_time_limit(120s)
  tab = start(found: first(12))
  wait(2s)
  before = [30.0, 110.0, 190.0].map(x => tab.color_at(css(".hand .print"), x, 90))
  tab.click("Another village")
  tab.click("Cancel")
  expect tab.count(css(".thumbnail.found")) == 12
  tab.click("Another village")
  tab.click("Start again")
  wait(2s)
  after = [30.0, 110.0, 190.0].map(x => tab.color_at(css(".hand .print"), x, 90))
  expect after != before and after.all(color => color.a == 255)
  tab.reload()
  expect text_of(tab, "#finds") == "0 of 12 found · water down 0.0 m"
}

test "a question about leaving one village goes when another tab has moved on to the next" {
  set_time_limit(120s)
  tab = start(found: [0])
  tab.click("How to play")
  tab.click("Another village")
  expect tab.is_visible("Start again")
  save_finds(tab, [0, 1, 2], village: 2)
  expect not tab.is_visible("Start again")
  expect tab.stored(:local, "finds") == `{"village":2,"found":[0,1,2]}`
}

test "another village is offered as long as there's a number left for it" {
  set_time_limit(120s)
  tab = start()
  save_finds(tab, [0], village: 4_294_967_294)
  tab.click("How to play")
  tab.click("Another village")
  tab.click("Start again")
  save_finds(tab, [0], village: 4_294_967_295)
  expect tab.count(css(".thumbnail.found")) == 1 and tab.is_visible("Walk down")
  expect not tab.is_visible("Another village")
}
