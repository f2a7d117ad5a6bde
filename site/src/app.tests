import test_tabs { css, open_tab, wait }

test "the page paints a night sky" with test_tabs {
  tab = open_tab("/")
  wait(100ms)
  sky = tab.color_at(css("canvas"), 60.0, 400.0)
  expect sky.a == 255 and sky.r < sky.b < 120
}
