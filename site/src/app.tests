import test_tabs { css, open_tab }

test "the goat is painted in ink" with test_tabs {
  expect open_tab("/").color_at(css("canvas"), 125.0, 272.0).r == 0x14
}
