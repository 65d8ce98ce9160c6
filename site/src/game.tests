import test_tabs { becomes_true, css, wait }
import ./helpers { dig, start, text_of, viewpoint }
import ./rules/camera { Pose }

with test_tabs

test "Gran gives directions when she's asked, and leaves off once the picture is found" {
  set_time_limit(120s)
  truth = viewpoint(0)
  tab = start(pose: Pose { ..truth, spot: truth.spot + truth.right() * 1.5 })
  tab.click("Ask Gran")
  expect text_of(tab, ".guide") == "Gran: “Step to your left, about 2 paces.”"
  tab.hover("Step left")
  tab.pointer_down()
  expect becomes_true(3s, () => tab.has_text(css(".guide"), "the very spot"))
  tab.pointer_up()
  tab.click("Hold it up")
  wait(5s)
  tab.click("Walk on")
  expect tab.attribute("Ask Gran", "aria-pressed") == "false"
}

test "choosing a picture that's under water lowers it, and Gran leaves off" {
  set_time_limit(120s)
  tab = start()
  tab.click("Hold it up")
  expect text_of(tab, ".guide") == "Nothing lines up from here. Look for the ringed corners."
  tab.click("Ask Gran")
  expect tab.count(css(".held")) == 1 and tab.attribute("Ask Gran", "aria-pressed") == "true"
  tab.click("Fetching water, under water")
  expect tab.count(css(".held")) == 0
  expect text_of(tab, ".guide") == "Well Lane is still under water. Find another picture first."
  before = tab.screen()
  for key in ["g", "space"] {
    tab.press(key)
    expect tab.screen() == before
  }

  tab.click("Mam and me, to find")
  expect tab.count(css(".held")) == 0 and tab.attribute("Ask Gran", "aria-pressed") == "false"
}

test "Gran's answer to a dig goes at once if the player chooses, holds up or asks" {
  set_time_limit(120s)
  tab = start()
  for (key, next_words) in [
    ("n", "It was taken in this street. Find the ruin, and hold the picture up."),
    ("space", "Step and turn until each dot is in its ring: 0 of 4."),
    ("g", "Gran: “Turn to your left, love.”"),
  ] {
    dig(tab)
    expect text_of(tab, ".guide") == "Gran: “Only silt.”"
    tab.press(key)
    expect text_of(tab, ".guide") == next_words
  }
}
