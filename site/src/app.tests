import test_tabs { wait }
import ./player { open_shop, text_of }

with test_tabs

test "leaning right all the way gets the change there" {
  tab = open_shop()
  tab.click("Make up in silver")
  tab.press("up")
  tab.key_down("right")
  wait(22s)
  expect text_of(tab, "#outcome") == "delivered"
}
