import test_tabs { css, open_tab }

test "the page shows a blue sky over brown mud" with test_tabs {
  tab = open_tab("/")
  (sky, mud) = (tab.color_at(css("canvas"), 640, 5), tab.color_at(css("canvas"), 640, 700))
  expect sky.b > sky.r and mud.r > mud.b
}
