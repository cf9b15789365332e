import test_tabs
import ./player { finish, open_shop }

with test_tabs

test "leaning right all the way gets the change there" {
  set_time_limit(3m)
  tab = open_shop()
  tab.click("Make up in silver")
  tab.press("up")
  tab.key_down("right")
  expect finish(tab) == "Delivered"
}
