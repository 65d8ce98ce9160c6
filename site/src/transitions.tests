import test_tabs { css, wait }
import ./helpers {
  dig, face_the_keepsake, first, go_back, holes_in, save_finds, short_of, start, text_of, viewpoint,
  walk_up_to_the_keepsake,
}
import ./rules/world { World }

with test_tabs

test "after a found picture's memory, the one that's still to find is back in the hand" {
  set_time_limit(120s)
  tab = start(found: first(11), pose: viewpoint(0))
  expect text_of(tab, ".hand h2") == "Locking up, 1957"
  expect text_of(tab, ".guide") == "Follow the lane down to Waterside."
  tab.press("n")
  expect text_of(tab, ".hand h2") == "Mam and me, 1935"
  expect text_of(tab, ".guide") == "You’ve found this one. Line it up again to go back."
  tab.click("Hold it up")
  wait(4500ms)
  before = tab.screen()
  tab.press("n")
  expect tab.screen() == before and text_of(tab, ".memory h2") == "Mam and me, 1935"
  tab.click("Walk on")
  wait(3s)
  expect text_of(tab, ".hand h2") == "Locking up, 1957"
  expect text_of(tab, "#finds") == "11 of 12 found · water down 15.8 m"
}

test "a walk in the village as it was ends the reminder" {
  set_time_limit(120s)
  tab = start(found: first(12))
  go_back(tab, "Haytime")
  tab.click("Walk on")
  expect text_of(tab, ".ending .reminder") == "The sickle is still buried."
  for button in ["Walk it as it was", "Back to the ruins"] { tab.click(button) }
  expect tab.is_visible("Netherfold has come back") and tab.count(css(".reminder")) == 0
}

test "nothing is left of a dig or a reminder when another tab begins a new village" {
  set_time_limit(120s)
  tab = start(found: first(4), pose: short_of(3, 0.0))
  if each(false, true) {
    go_back(tab, "Miss Ward’s class")
    tab.click("Walk on")
    face_the_keepsake(tab, World(1), 3)
    walk_up_to_the_keepsake(tab, 3)
    expect tab.count(css(".reminder")) == 1
  }

  dig(tab)
  expect text_of(tab, ".unearthed h2") == "The inkwell"
  save_finds(tab, [], village: 2)
  expect tab.count(css(".unearthed")) == 0 and tab.count(css(".reminder")) == 0
  expect text_of(tab, "#street") == "Fell Road" and text_of(tab, ".hand h2") == "Mam and me, 1935"
  expect holes_in(tab) == "The ruins"
  expect text_of(tab, "#tally") == "0 of 12 found · water down 0.0 m 0 of 12 keepsakes"

  // With a keepsake buried here too, a reminder that had been kept would show.
  save_finds(tab, [1], village: 2)
  expect tab.count(css(".reminder")) == 0
}

test "a tab follows another to a new village, even in the middle of a memory" {
  set_time_limit(120s)
  tab = start(pose: viewpoint(0))
  tab.click("Hold it up")
  wait(2s)
  save_finds(tab, [], village: 2)
  wait(1s)
  expect tab.count(css("#past")) == 0 and tab.is_visible("Mam and me, to find")
}
