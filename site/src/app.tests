import test_tabs { BrowserTab, css, open_tab, wait }

with test_tabs

fn start() -> BrowserTab {
  tab = open_tab("/")
  tab.set_frame_rate(10)
  tab
}

test "the page shows a blue sky over brown mud, and the lane leads down to the water" {
  set_time_limit(120s)
  tab = start()
  (sky, mud) = (tab.color_at(css("#present"), 640, 5), tab.color_at(css("#present"), 640, 700))
  expect sky.b > sky.r and mud.r > mud.b
  tab.key_down("w")
  wait(8s)
  water = tab.color_at(css("#present"), 640, 700)
  expect water.b > water.r
  expect tab.texts(css("#street")) == ["Fell Road"]
}
