import test_tabs
import ./helpers { first, open_memory, save_finds, start, text_of }

with test_tabs

test "after walking on, the guide mentions a keepsake only while one is still buried" {
  set_time_limit(120s)
  tab = open_memory(3)
  tab.click("Walk on")
  for (dug, wanted) in [(List<Int>(), "inkwell"), ([3, 0], "sickle")] {
    save_finds(tab, first(4), dug: dug)
    expect text_of(tab, ".reminder")
      == "The {wanted} is still buried. Next is “New shoes for Bonny”."
  }

  save_finds(tab, first(4), dug: first(4))
  expect text_of(tab, ".guide") == "The water is falling. Church Walk is coming back."
}

test "the guide says which way a picture's street is" {
  set_time_limit(120s)
  tab = start(found: [0])
  expect text_of(tab, ".guide") == "Follow the lane back up to Fell Road."
  tab.click("Fetching water, to find")
  expect text_of(tab, ".guide").starts_with("It was taken in this street.")
  tab.click("Locking up, under water")
  expect text_of(tab, ".guide") == "Waterside is still under water. Find another picture first."
}
