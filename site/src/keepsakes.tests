import test_tabs { becomes_true, css, wait }
import ./helpers {
  face_the_keepsake, first, holes_in, open_memory, start, text_of, toward_the_keepsake,
}
import ./rules/world { World }

with test_tabs

test "a keepsake glints in its memory, where Gran points the way to it, but it can't be taken" {
  set_time_limit(120s)
  tab = open_memory(3)
  expect text_of(tab, ".guide").starts_with("Something glints") and tab.count(css(".glint")) == 0
  tab.press("g")
  expect text_of(tab, ".guide") == "Gran: “Turn to your right, love.”"
  face_the_keepsake(tab, World(1), 3)

  // It's 18.3 m along the street from the viewpoint, and 14.4 m down.
  expect text_of(tab, ".guide") == "Gran: “Forward, about 31 paces.”"
  glint = tab.bounding_box(css(".glint > g"))
  expect (glint.x + glint.width / 2.0).is_near(640.0, 4.0)
  tab.key_down("w")
  expect becomes_true(10s, () => tab.has_text(css(".guide"), "It’s at your feet."))
  tab.key_up("w")
  tab.press("f")
  wait(2s)
  expect tab.has_text(css(".guide"), "It’s at your feet.")
  tab.click("Dig")
  wait(2s)
  expect text_of(tab, ".guide") == "Gran: “Not here, love. Dig for it in the ruins.”"
  expect text_of(tab, "#keepsakes") == "0 of 12 keepsakes" and holes_in(tab) == "The ruins"
  tab.reload()
  expect text_of(tab, "#tally") == "4 of 12 found · water down 5.8 m 0 of 12 keepsakes"
}

test "nothing glints in the ruins, or in the village as it was" {
  set_time_limit(120s)
  tab = start(found: first(12), pose: toward_the_keepsake(3))
  tab.click("Miss Ward’s class, found")
  expect tab.count(css(".glint")) == 0
  tab.click("Walk it as it was")
  wait(4s)
  expect tab.count(css(".glint")) == 0
}
