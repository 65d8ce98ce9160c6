import test_tabs { css, wait }
import ./helpers { dig, first, start, text_of, viewpoint }

with test_tabs

test "the last match drains the valley, and the player can walk in the past" {
  set_time_limit(120s)
  tab = start(found: first(11), pose: viewpoint(11))
  tab.click("Hold it up")
  wait(5s)
  tab.click("Walk on")
  expect not tab.is_visible("Netherfold has come back")
  wait(8s)
  expect tab.is_visible("Netherfold has come back")
  expect text_of(tab, ".ending .reminder") == "The rattle is still buried."
  expect text_of(tab, "#finds") == "12 of 12 found · water down 17.3 m"
  tab.click("Walk it as it was")
  wait(1s)
  expect tab.count(css("#past")) == 1

  // This is before the past has finished fading in.
  tab.click("Back to the ruins")
  wait(1s)
  expect tab.count(css("#past")) == 0
}

test "the ending can be put aside while the player digs, and brought back" {
  set_time_limit(120s)
  tab = start(found: first(12))
  tab.click("Put aside")
  dig(tab, using: :button)
  expect text_of(tab, ".guide") == "Gran: “Only silt.”"
  wait(5s)
  expect not tab.is_visible("Netherfold has come back")
  tab.click("The ending")
  expect tab.is_visible("Netherfold has come back") and tab.is_visible("Walk it as it was")
}
