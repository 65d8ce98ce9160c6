import test_tabs { css, wait }
import ./helpers { start, text_of }

with test_tabs

test "a picture can be held up only if its street is out of the water" {
  set_time_limit(120s)
  tab = start()
  expect tab.count(css(".thumbnail.waiting")) == 2 and tab.count(css(".thumbnail.drowned")) == 10
  tab.click("Hold it up")
  expect tab.count(css(".ring")) >= 3
  tab.click("Fetching water, under water")
  expect tab.texts(css(".hand h2")) == ["Fetching water, 1938"]
  expect tab.count(css(".ring")) == 0 and tab.is_disabled("Hold it up")
}

test "the prints are sepia, and the one in the hand changes with the choice" {
  set_time_limit(120s)
  tab = start()
  wait(2s)
  print = css(".hand .print")
  colors = [20.0, 80.0, 130.0].map(y => tab.color_at(print, 150, y))
  expect colors.all(color => color.r > color.g > color.b)
  tab.click("Haytime, to find")
  expect [20.0, 80.0, 130.0].map(y => tab.color_at(print, 150, y)) != colors
}

test "choosing a picture that's under water lowers it, and Gran leaves off" {
  set_time_limit(120s)
  tab = start()
  tab.click("Hold it up")
  expect text_of(tab, ".guide") == "Nothing lines up from here. Look for the ringed corners."
  tab.click("Ask Gran")
  expect tab.count(css(".held")) == 1 and tab.attribute("Ask Gran", "aria-pressed") == "true"
  tab.click("Fetching water, under water")
  expect tab.count(css(".held")) == 0
  expect text_of(tab, ".guide") == "Well Lane is still under water. Find another picture first."
  before = tab.screen()
  for key in ["g", "space"] {
    tab.press(key)
    expect tab.screen() == before
  }

  tab.click("Mam and me, to find")
  expect tab.count(css(".held")) == 0 and tab.attribute("Ask Gran", "aria-pressed") == "false"
}
