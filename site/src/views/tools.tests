import test_tabs { role }
import ../player { open_shop }

with test_tabs

test "the sound stays off after a reload" {
  tab = open_shop()
  expect tab.attribute("Sound", "aria-pressed") == "true"
  tab.click("Sound")
  tab.reload()
  expect tab.attribute("Sound", "aria-pressed") == "false"
}

test "the cup can't be launched from behind the help" {
  tab = open_shop()
  tab.click("Make up in silver")
  tab.click("Help")
  expect tab.count(role(:dialog)) == 1
  tab.press("up")
  tab.click("Back to the till")
  expect tab.count(role(:dialog)) == 0 and tab.is_enabled("Let fly")
}
