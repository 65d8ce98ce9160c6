import test_tabs { css, open_tab, wait }
import ./helpers { expect_on_the_viewpoint, first, go_back, open_memory, start, text_of }

with test_tabs

test "the keys do what the welcome says, once it's closed" {
  set_time_limit(120s)
  tab = open_tab("/")
  tab.press("n")
  tab.click("Walk down")
  expect text_of(tab, ".hand h2") == "Mam and me, 1935"
  tab.press("n")
  expect text_of(tab, ".hand h2") == "Haytime, 1937"
  tab.press("g")
  expect text_of(tab, ".guide").starts_with("Gran:")

  // Space isn't also a press of the button that has the focus, and holding it doesn't flicker.
  tab.click("Mam and me, to find")
  tab.key_down("space")
  tab.key_repeat("space")
  tab.key_up("space")
  expect tab.count(css(".held")) == 1
  tab.press_in("Lower it", "space")
  expect tab.count(css(".held")) == 0
}

test "opening the help stops a walk" {
  set_time_limit(120s)
  tab = start(found: [0, 1])
  tab.key_down("s")
  tab.click("How to play")
  tab.key_up("s")
  tab.click("Walk down")
  wait(3s)
  expect text_of(tab, "#street") == "School Lane"
}

test "the help tells of memories, digging, the tin and the key, and starts at its top on a phone" {
  set_time_limit(120s)
  tab = start(found: [0])
  tab.resize(375, 553)
  tab.click("How to play")
  for words in [
    "step into the memory",
    "Dig there in the ruins",
    "The tin holds",
    "her key opens",
    "Go back",
    "Go to its street",
  ] {
    expect tab.has_text(css(".welcome"), words)
  }

  expect text_of(tab, ".keys").ends_with("Dig F The tin T")
  expect tab.bounding_box(css(".welcome h2")).y > 0.0 and tab.bounding_box("Walk down").y < 509.0
}

test "the whole help shows on a laptop, down to its last key" {
  set_time_limit(120s)
  tab = open_tab("/")
  keys = tab.bounding_box(css(".keys"))
  expect keys.y + keys.height <= tab.bounding_box(css(".welcome .actions")).y
}

test "in a memory, Space does nothing, and Enter walks on" {
  set_time_limit(120s)
  tab = start(found: first(4))
  go_back(tab, "Haytime")
  expect tab.is_focused("Walk on")
  before = tab.screen()
  for key in ["space", "shift+space"] {
    tab.press(key)
    expect tab.screen() == before
  }

  tab.press("enter")
  expect not tab.is_visible("Walk on")
  expect_on_the_viewpoint(tab, 1)
}

test "Space still presses a button in the tin, when that's opened in a memory" {
  set_time_limit(120s)
  tab = open_memory(0)
  tab.press("space")
  expect tab.is_visible("Walk on")
  tab.press("t")
  tab.press_in("Go to its street: Haytime", "space")
  expect tab.count(css(".tin")) == 0 and text_of(tab, ".hand h2") == "Haytime, 1937"
}
