import test_tabs { wait }
import ../player { finish, open_shop, send, swing_wildly, text_of }

with test_tabs

test "finished tries are listed and outlast a reload, but one that's called back isn't kept" {
  set_time_limit(3m)
  tab = open_shop()
  tab.key_down("left")
  var times = List<Text>()
  for metal in ["silver", "coppers"] {
    send(tab, metal)
    expect finish(tab) == "Delivered"
    times.push(text_of(tab, "#receipt dl div:last-child dd"))
  }

  tab.click("Fly again")
  wait(1s)
  tab.press("escape")
  tab.reload()
  expect text_of(tab, "#tries tbody tr")
    == "2 18 pennies {times[1]} delivered | 1 1 shilling, 1 sixpence {times[0]} best"
  expect text_of(tab, "#floor") == "Nothing is on the floor."
}

test "spilled coins stay on the floor even if the page is reloaded in mid-flight" {
  set_time_limit(3m)
  tab = open_shop()
  send(tab, "coppers")
  swing_wildly(tab)
  wait(3s)
  tab.reload()
  expect text_of(tab, "#floor") == "On the floor for good: 3d (3 pennies)."

  // The till is made up again, so the order can still be filled in pennies.
  tab.click("Make up in coppers")
  expect text_of(tab, ".put-back b") == "0 | 0 | 18 | 0 | 0 | 0"
}

test "two tabs that fly at once keep each other's tries" {
  set_time_limit(3m)
  tabs = [open_shop(), open_shop()]
  for tab in tabs {
    send(tab, "silver")
    tab.key_down("left")
    wait(500ms)
  }

  for tab in tabs { expect finish(tab) == "Delivered" }
  for tab in tabs { expect text_of(tab, "#tries tbody b") == "2 | 1" }
}
