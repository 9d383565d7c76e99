import test_tabs { css, open_tab }

test "the hall is painted" with test_tabs {
  expect open_tab("/").color_at(css("canvas"), 600.0, 350.0).a == 255
}
