import test_tabs { BrowserTab, TestColor, becomes_true, css, open_blank_tab, wait }
import vectors { vec2 }
import ./geometry { Spot }
import ./rules/camera { Pose }
import ./rules/world { PictureId, World }

// Every frame has to run, so a test is quicker with few. Any fewer would slow the game itself.
const frame_rate = 10

pub fn first(count: Size) -> List<Int> { List.filled_by(count, id => id) }

// These three are places in village 1, where every test starts.
pub fn viewpoint(id: PictureId) -> Pose { World(1).pictures[id].viewpoint }

// On a viewpoint, facing its keepsake.
pub fn toward_the_keepsake(id: PictureId) -> Pose {
  Pose.facing(viewpoint(id).spot, World(1).keepsakes[id])
}

// This far short of a keepsake, coming from its viewpoint, and facing it.
pub fn short_of(id: PictureId, distance: F64) -> Pose {
  from = toward_the_keepsake(id)
  Pose { ..from, spot: World(1).keepsakes[id] - from.forward() * distance }
}

// Opens the page as someone who has been here before, and who left off at `pose`.
pub fn start(found: [Int] = [], pose: Pose? = none, dug: [Int] = []) -> BrowserTab {
  tab = open_blank_tab()
  save_finds(tab, found, dug: dug)
  if pose is some(last) { save_pose(tab, last, 1) }
  tab.visit("/")
  tab.set_frame_rate(frame_rate)
  if tab.count(css(".welcome")) > 0 { tab.click("Walk down") }
  tab
}

// Matches a picture, having found those before it, and waits for its past to fade in.
pub fn open_memory(id: PictureId) -> BrowserTab {
  tab = start(found: first(id), pose: viewpoint(id))
  tab.click("Hold it up")
  wait(4500ms)
  tab
}

// Turns a player who is on the viewpoint. In this window, a drag of 640 pixels turns the player by
// a radian.
pub fn face_the_keepsake(tab: BrowserTab, world: World, id: PictureId) {
  from = world.pictures[id].viewpoint
  pixels = 640.0 * from.turn_to(Pose.facing(from.spot, world.keepsakes[id]))
  for _ in 0..4 { drag_across(tab, 640.0, 640.0 + pixels / 4.0, 300) }
}

// Walks a player who's facing a keepsake in the ruins to within its reach.
pub fn walk_up_to_the_keepsake(tab: BrowserTab, id: PictureId) {
  keepsake = World(1).keepsakes[id]
  tab.key_down("w")
  expect becomes_true(10s, () => (spot_on_plan(tab) - keepsake).length() < 0.8)
  tab.key_up("w")
}

pub fn drag_across(tab: BrowserTab, from_x: F64, to_x: F64, y: F64) {
  tab.point_at(css(".stage"), from_x, y)
  tab.pointer_down()
  tab.point_at(css(".stage"), to_x, y)
  tab.pointer_up()
}

pub fn tap_the_ground(tab: BrowserTab, x: F64, y: F64) {
  tab.point_at(css(".stage"), x, y)
  tab.pointer_down()
  tab.pointer_up()
}

pub type Control = key | button

pub fn dig(tab: BrowserTab, using: Control = :key) {
  if using == :key { tab.press("f") } else { tab.click("Dig") }
  wait_for_the_dig()
}

// A dig takes a second, and its answer shows by the next frame.
pub fn wait_for_the_dig() { wait(1100ms) }

// Reloads the page with the player somewhere else.
pub fn move_to(tab: BrowserTab, pose: Pose, village: Int = 1) {
  save_pose(tab, pose, village)
  reload(tab)
}

// A plain reload would go back to 60 frames a second.
pub fn reload(tab: BrowserTab) {
  tab.reload()
  tab.set_frame_rate(frame_rate)
}

fn save_pose(tab: BrowserTab, pose: Pose, village: Int) {
  place = "\"x\":{pose.spot.x},\"y\":{pose.spot.y},\"heading\":{pose.heading}"
  tab.store(:local, "footprints", "\{\"village\":{village},{place}}")
}

// A row of a canvas's colors, from just below the horizon.
pub fn sights(tab: BrowserTab, canvas: Str) -> List<TestColor> {
  List.filled_by(12, i => tab.color_at(css(canvas), F64(i * 100 + 50), 420.0))
}

pub fn is_misty(color: TestColor) -> Bool { min(color.r, min(color.g, color.b)) > 200 }

// With no keepsakes, this writes a save as the game did before there were any.
pub fn save_finds(tab: BrowserTab, found: [Int], village: Int = 1, dug: [Int] = []) {
  keepsakes = if dug.is_empty() { "" } else { ",\"dug\":[{listed(dug)}]" }
  tab.store(:local, "finds", "\{\"village\":{village},\"found\":[{listed(found)}]{keepsakes}}")
}

fn listed(ids: [Int]) -> Text { ids.map(id => "{id}").join(",") }

pub fn text_of(tab: BrowserTab, selector: Str) -> Text { tab.texts(css(selector)).join("|") }

pub fn holes_in(tab: BrowserTab) -> Text? { tab.attribute(css("#present"), "aria-label") }

pub fn hold_key(tab: BrowserTab, key: Str, time: Duration) {
  tab.key_down(key)
  wait(time)
  tab.key_up(key)
}

// The plan's marker reads "translate(x y) …".
pub fn spot_on_plan(tab: BrowserTab) -> Spot {
  marker = tab.attribute(css(".you"), "transform") else panic("no marker")
  numbers = marker.cut(')').0.replace("translate(", "").split(' ').list()
  [x, y] = numbers.filter_map(it => it.to_float()) else panic("no position")
  vec2(x, y)
}

pub fn degrees_on_plan(tab: BrowserTab) -> F64 {
  marker = tab.attribute(css(".you"), "transform") else panic("no marker")
  degrees = marker.cut_text("rotate(").1?.replace(")", "").to_float() else panic("no heading")
  degrees.floor_mod(360.0)
}

pub fn expect_on_the_viewpoint(tab: BrowserTab, id: PictureId) {
  Pose { spot, heading } = viewpoint(id)
  expect (spot_on_plan(tab) - spot).length() < 0.001
  expect degrees_on_plan(tab) == heading.to_degrees().round().floor_mod(360.0)
}

// Chooses a picture's "Go back" in the tin, and waits for its past to fade in.
pub fn go_back(tab: BrowserTab, title: Str) {
  tab.click("The tin")
  tab.click("Go back: {title}")
  wait(3800ms)
}

table key_for(first_words: Str) -> Text? {
  "Turn to your left" or "Turn a touch to your left" or "Turn round to your left" => "q"
  "Turn to your right" or "Turn a touch to your right" or "Turn round to your right" => "e"
  "Forward"            => "w"
  "Back"               => "s"
  "Step to your left"  => "a"
  "Step to your right" => "d"
  else                 => none
}

fn key_that_gran_wants(tab: BrowserTab) -> Text? {
  key_for(text_of(tab, ".guide").replace("Gran: “", "").cut(',').0)
}

// Holds each key for as long as Gran calls for it, until she has no move to give or 40 s are up.
pub fn do_as_gran_says(tab: BrowserTab) {
  var tenths = 0
  while tenths < 400 and key_that_gran_wants(tab) is some(key) {
    tab.key_down(key)
    while tenths < 400 and key_that_gran_wants(tab) == key {
      wait(100ms)
      tenths += 1
    }

    tab.key_up(key)
    wait(100ms)
  }
}
