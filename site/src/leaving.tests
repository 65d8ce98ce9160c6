import test_tabs { BrowserTab, css, wait }
import ./helpers { first, start, text_of }

with test_tabs

// Taps a spot in the window, whatever is on top there.
fn tap_at(tab: BrowserTab, x: F64, y: F64) {
  layers = [css("dialog[open]:not(.welcome)"), css(".welcome"), css("main")]
  top = layers.first_where(layer => tab.count(layer) > 0) else panic("there's no page")
  box = tab.bounding_box(top)
  tab.finger_down(top, x - box.x, y - box.y)
  tab.finger_up()
}

test "two taps on Another village don't leave it, but a yes to the question does" {
  set_time_limit(120s)
  tab = start(found: first(11))
  tab.resize(800, 280)
  tab.click("How to play")
  wait(1s)
  for _ in 0..2 {
    tap_at(tab, 536.0, 200.0)
    wait(600ms)
  }

  expect text_of(tab, "#finds") == "11 of 12 found · water down 15.8 m"
  if each(true, false) {
    tab.reload()
    expect text_of(tab, "#finds") == "11 of 12 found · water down 15.8 m"
  } else {
    wait(1s)
    tap_at(tab, 536.0, 200.0)
    expect tab.stored(:local, "finds") == `{"village":2}`
  }
}
