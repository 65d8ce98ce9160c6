import test_tabs { BrowserTab, css, wait }
import ./helpers {
  dig, first, hold_key, holes_in, reload, short_of, spot_on_plan, start, text_of, wait_for_the_dig,
}

with test_tabs

test "Gran says whether a dig is close, unless the picture isn't found" {
  set_time_limit(120s)
  (found, distance, words) = each(
    (4, 3.1, "Only silt."),
    (4, 2.9, "Close, love."),
    (4, 1.1, "Close, love."),
    (3, 0.0, "Only silt."),
  )
  tab = start(found: first(Size(found)), pose: short_of(3, distance))
  dig(tab)
  expect text_of(tab, ".guide") == "Gran: “{words}”"
  expect text_of(tab, "#keepsakes") == "0 of 12 keepsakes"
  wait(5s)
  expect not tab.has_text(css(".guide"), "Gran")
}

test "a dig takes a second on the spot, and brings a keepsake up once, leaving the water alone" {
  set_time_limit(120s)
  tab = start(found: first(4), pose: short_of(3, 0.9))
  tab.click("Dig")
  hold_key(tab, "s", 900ms)
  expect text_of(tab, ".guide") == "Digging…" and tab.count(css(".unearthed")) == 0
  expect spot_on_plan(tab) == short_of(3, 0.9).spot
  wait(200ms)
  expect text_of(tab, ".unearthed h2") == "The inkwell"
  expect text_of(tab, ".unearthed p").starts_with("“I threw it at him")
  wait(1s)
  expect tab.bounding_box(css(".unearthed svg")).width > 200.0
  tab.click("Put it in the tin")
  dig(tab)
  expect text_of(tab, ".guide") == "Gran: “Only silt.”"
  expect text_of(tab, "#tally") == "4 of 12 found · water down 5.8 m 1 of 12 keepsakes"
}

test "a key that's pressed during a dig doesn't walk the player away from what comes up" {
  set_time_limit(120s)
  inkwell = short_of(3, 0.0)
  tab = start(found: first(4), pose: inkwell)
  tab.press("f")
  wait(500ms)
  tab.key_down("s")
  wait(1s)
  expect text_of(tab, ".unearthed h2") == "The inkwell" and spot_on_plan(tab) == inkwell.spot
  tab.click("Put it in the tin")
  wait(1s)
  expect spot_on_plan(tab) == inkwell.spot
}

// Looks down the middle of the ground for the dark bottom of a hole.
fn shows_a_hole(tab: BrowserTab) -> Bool {
  List
    .filled_by(24, i => tab.color_at(css("#present"), 640, F64(560 + 10 * i)))
    .any(color => color.r < 50)
}

test "the last twenty holes stay until a reload" {
  set_time_limit(120s)
  tab = start(found: first(4), pose: short_of(3, 8.0))
  dig(tab)
  hold_key(tab, "s", 1500ms)
  for _ in 0..19 { dig(tab) }
  expect holes_in(tab) == "The ruins, with 20 holes" and shows_a_hole(tab)
  dig(tab)
  wait(200ms)
  expect holes_in(tab) == "The ruins, with 20 holes" and not shows_a_hole(tab)
  tab.reload()
  expect holes_in(tab) == "The ruins"
}

test "two tabs that dig at the same time keep both keepsakes, until one begins another village" {
  set_time_limit(240s)
  tabs = [2, 3].map(id => start(found: first(4), pose: short_of(PictureId(id), 0.0)))
  for tab in tabs { tab.press("f") }
  wait_for_the_dig()
  for tab in tabs { expect text_of(tab, "#keepsakes") == "2 of 12 keepsakes" }
  for tab in tabs {
    reload(tab)
    expect text_of(tab, "#keepsakes") == "2 of 12 keepsakes"
    dig(tab)
    expect holes_in(tab) == "The ruins, with 1 hole"
  }

  // This dig is under way when the village changes.
  tabs[1].press("f")
  for button in ["How to play", "Another village", "Start again"] { tabs[0].click(button) }
  wait(2s)
  for tab in tabs {
    expect text_of(tab, "#keepsakes") == "0 of 12 keepsakes" and holes_in(tab) == "The ruins"
  }
}
