import test_tabs { BrowserTab, becomes_true, css, wait }
import ./helpers {
  dig, face_the_keepsake, first, hold_key, holes_in, open_memory, reload, short_of, spot_on_plan,
  start, text_of, toward_the_keepsake, wait_for_the_dig,
}
import ./rules/world { World }

with test_tabs

test "a keepsake glints in its memory, where Gran points the way to it, but it can't be taken" {
  set_time_limit(120s)
  tab = open_memory(3)
  expect text_of(tab, ".guide").starts_with("Something glints") and tab.count(css(".glint")) == 0
  tab.press("g")
  expect text_of(tab, ".guide") == "Gran: “Turn to your right, love.”"
  face_the_keepsake(tab, World(1), 3)

  // It's 18.3 m along the street from the viewpoint, and 14.4 m down.
  expect text_of(tab, ".guide") == "Gran: “Forward, about 31 paces.”"
  glint = tab.bounding_box(css(".glint > g"))
  expect (glint.x + glint.width / 2.0).is_near(640.0, 4.0)
  tab.key_down("w")
  expect becomes_true(10s, () => tab.has_text(css(".guide"), "It’s at your feet."))
  tab.key_up("w")
  tab.press("f")
  wait(2s)
  expect tab.has_text(css(".guide"), "It’s at your feet.")
  tab.click("Dig")
  wait(2s)
  expect text_of(tab, ".guide") == "Gran: “Not here, love. Dig for it in the ruins.”"
  expect text_of(tab, "#keepsakes") == "0 of 12 keepsakes" and holes_in(tab) == "The ruins"
  tab.reload()
  expect text_of(tab, "#tally") == "4 of 12 found · water down 5.8 m 0 of 12 keepsakes"
}

test "nothing glints in the ruins, or in the village as it was" {
  set_time_limit(120s)
  tab = start(found: first(12), pose: toward_the_keepsake(3))
  tab.click("Miss Ward’s class, found")
  expect tab.count(css(".glint")) == 0
  tab.click("Walk it as it was")
  wait(4s)
  expect tab.count(css(".glint")) == 0
}

test "Gran says whether a dig is close, unless the picture isn't found" {
  set_time_limit(120s)
  (found, distance, words) = each(
    (4, 3.1, "Only silt."),
    (4, 2.9, "Close, love."),
    (4, 1.1, "Close, love."),
    (3, 0.0, "Only silt."),
  )
  tab = start(found: first(Size(found)), pose: short_of(3, distance))
  dig(tab)
  expect text_of(tab, ".guide") == "Gran: “{words}”"
  expect text_of(tab, "#keepsakes") == "0 of 12 keepsakes"
  wait(5s)
  expect not tab.has_text(css(".guide"), "Gran")
}

test "a dig takes a second on the spot, and brings a keepsake up once, leaving the water alone" {
  set_time_limit(120s)
  tab = start(found: first(4), pose: short_of(3, 0.9))
  tab.click("Dig")
  hold_key(tab, "s", 900ms)
  expect text_of(tab, ".guide") == "Digging…" and tab.count(css(".unearthed")) == 0
  expect spot_on_plan(tab) == short_of(3, 0.9).spot
  wait(200ms)
  expect text_of(tab, ".unearthed h2") == "The inkwell"
  expect text_of(tab, ".unearthed p").starts_with("“I threw it at him")
  wait(1s)
  expect tab.bounding_box(css(".unearthed svg")).width > 200.0
  tab.click("Put it in the tin")
  dig(tab)
  expect text_of(tab, ".guide") == "Gran: “Only silt.”"
  expect text_of(tab, "#tally") == "4 of 12 found · water down 5.8 m 1 of 12 keepsakes"
}

// Looks down the middle of the ground for the dark bottom of a hole.
fn shows_a_hole(tab: BrowserTab) -> Bool {
  List
    .filled_by(24, i => tab.color_at(css("#present"), 640, F64(560 + 10 * i)))
    .any(color => color.r < 50)
}

test "the last twenty holes stay until a reload" {
  set_time_limit(120s)
  tab = start(found: first(4), pose: short_of(3, 8.0))
  dig(tab)
  hold_key(tab, "s", 1500ms)
  for _ in 0..19 { dig(tab) }
  expect holes_in(tab) == "The ruins, with 20 holes" and shows_a_hole(tab)
  dig(tab)
  wait(200ms)
  expect holes_in(tab) == "The ruins, with 20 holes" and not shows_a_hole(tab)
  tab.reload()
  expect holes_in(tab) == "The ruins"
}

test "two tabs that dig at the same time keep both keepsakes, until one begins another village" {
  set_time_limit(240s)
  tabs = [2, 3].map(id => start(found: first(4), pose: short_of(PictureId(id), 0.0)))
  for tab in tabs { tab.press("f") }
  wait_for_the_dig()
  for tab in tabs { expect text_of(tab, "#keepsakes") == "2 of 12 keepsakes" }
  for tab in tabs {
    reload(tab)
    expect text_of(tab, "#keepsakes") == "2 of 12 keepsakes"
    dig(tab)
    expect holes_in(tab) == "The ruins, with 1 hole"
  }

  // This dig is under way when the village changes.
  tabs[1].press("f")
  for button in ["How to play", "Another village", "Start again"] { tabs[0].click(button) }
  wait(2s)
  for tab in tabs {
    expect text_of(tab, "#keepsakes") == "0 of 12 keepsakes" and holes_in(tab) == "The ruins"
  }
}

test "a key that's pressed during a dig doesn't walk the player away from what comes up" {
  set_time_limit(120s)
  inkwell = short_of(3, 0.0)
  tab = start(found: first(4), pose: inkwell)
  tab.press("f")
  wait(500ms)
  tab.key_down("s")
  wait(1s)
  expect text_of(tab, ".unearthed h2") == "The inkwell" and spot_on_plan(tab) == inkwell.spot
  tab.click("Put it in the tin")
  wait(1s)
  expect spot_on_plan(tab) == inkwell.spot
}
