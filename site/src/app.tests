import test_tabs { css, open_tab, wait }

with test_tabs

test "the water bowl is drawn where the camera puts it" {
  tab = open_tab("/")
  tab.resize(650, 920)
  wait(100ms)
  water = tab.color_at(css("#scene"), 534.0, 790.0)
  expect water.b > water.r + 40
}
