import test_tabs { css, open_tab, wait }

with test_tabs

test "the sky is painted above the hills" {
  tab = open_tab("/")
  tab.resize(800, 600)
  wait(100ms)
  top = tab.color_at(css("canvas"), 700.0, 1.0)
  bottom = tab.color_at(css("canvas"), 400.0, 595.0)
  expect (top.r - 0x24).abs() <= 2 and (top.b - 0x8f).abs() <= 2
  expect (bottom.r, bottom.g, bottom.b) == (0x2c, 0x27, 0x49)
}
