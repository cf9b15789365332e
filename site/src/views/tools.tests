import test_tabs { css, role }
import ../player { open_shop }

with test_tabs

test "the sound stays off after a reload" {
  tab = open_shop()
  expect tab.attribute("Sound", "aria-pressed") == "true"
  tab.click("Sound")
  tab.reload()
  expect tab.attribute("Sound", "aria-pressed") == "false"
}

test "the help explains the day, and opens at its top on a phone" {
  tab = open_shop()
  tab.resize(390, 800)
  tab.click("Help")
  notes = tab.texts(role(:dialog))[0]
  for words in [
    "one float of 10s",
    "adds 10 seconds",
    "first in 125 seconds, second in 140,",
    "Beg her pardon. Once a day",
    "costs 5 seconds",
  ] {
    expect notes.contains(words)
  }

  expect tab.bounding_box(css("dialog h2", text: "Notes for new cashiers")).y > 0.0
}

test "the cup can't be launched from behind the help" {
  tab = open_shop()
  tab.click("Make up in silver")
  tab.click("Help")
  expect tab.count(role(:dialog)) == 1
  tab.press("up")
  tab.click("Back to the till")
  expect tab.count(role(:dialog)) == 0 and tab.is_enabled("Let fly")
}
