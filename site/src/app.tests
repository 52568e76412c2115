import test_tabs { css, open_tab, wait }

with test_tabs

test "the water bowl is drawn where the camera puts it" {
  tab = open_tab("/")
  tab.resize(650, 920)
  wait(100ms)
  water = tab.color_at(css("#scene"), 534.0, 790.0)
  expect water.b > water.r + 40
}

test "the pestle rises out of the mortar, and comes back down" {
  tab = open_tab("/")
  tab.resize(650, 920)
  tab.set_frame_rate(20)
  wait(1s)
  expect tab.color_at(css("#scene"), 312.0, 340.0).a == 255
  wait(1100ms)
  expect tab.color_at(css("#scene"), 312.0, 340.0).a == 0
}
