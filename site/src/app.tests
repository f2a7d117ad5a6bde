import test_tabs { css, open_tab, wait }

test "the page paints a night sky" with test_tabs {
  tab = open_tab("/")
  wait(100ms)
  sky = tab.color_at(css("canvas"), 60.0, 400.0)
  expect sky.a == 255 and sky.r < sky.b < 120
}

test "a tower stands under each rod" with test_tabs {
  tab = open_tab("/")
  wait(100ms)

  // The lighthouse's rod is at (160, 536), and its gallery is 50 pixels lower.
  expect tab.color_at(css("canvas"), 160.0, 588.0).b < 30
  expect tab.color_at(css("canvas"), 120.0, 588.0).b > 60
}
