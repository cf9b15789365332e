import test_tabs { BrowserTab, css, open_tab, role, wait }

with test_tabs

fn open_shop() -> BrowserTab {
  tab = open_tab("/")
  tab.set_frame_rate(10)
  tab
}

test "leaning right all the way gets the change there" {
  tab = open_shop()
  tab.press("up")
  tab.key_down("right")
  wait(22s)
  expect tab.texts(role(:status)) == ["delivered"]
}
