import test_tabs { css, open_tab, wait }

with test_tabs

test "the shop is painted" {
  tab = open_tab("/")
  wait(100ms)
  expect tab.color_at(css("#stage canvas"), 100.0, 100.0).a == 255
}
