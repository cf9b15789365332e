import test_tabs
import ../player { open_day, send, text_of }

with test_tabs

test "a day is fresh until a cup has flown, whatever has been counted" {
  tab = open_day()
  expect text_of(tab, ".sign button") == "Today’s trading"
  tab.click("Make up in silver")
  expect tab.is_disabled("Start a fresh day")
  tab.click("Silver Bells")
  expect text_of(tab, ".sign button") == "Open for the day"

  tab.click("Open for the day")
  expect text_of(tab, "#tally") == "Count 1s 6d into the cup"
  send(tab, "silver")
  tab.click("Call back")
  expect tab.is_enabled("Start a fresh day")
  tab.click("Silver Bells")
  expect text_of(tab, ".sign button") == "Back to the day"
}
