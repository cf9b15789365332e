import test_tabs { css, role, wait }
import ./player {
  counter_of, finish, has_receipt, near_the_end, open_day, open_shop, send, text_of,
  wait_for_receipt,
}

with test_tabs

test "a key that's pressed afresh puts a receipt away at once" {
  set_time_limit(5m)
  tab = open_day()
  send(tab, "silver")
  tab.key_down("left")
  wait_for_receipt(tab)
  wait(200ms)
  tab.press(each("escape", "enter", "space"))
  expect text_of(tab, ".patience b") == "Miss Lavender"
}

test "an Escape that's held to close Help leaves the receipt, and the next puts it away" {
  set_time_limit(5m)
  tab = open_day()
  send(tab, "coppers")
  wait_for_receipt(tab)
  tab.click("Help")
  tab.key_down("escape")
  for _ in 0..10 {
    wait(200ms)
    tab.key_repeat("escape")
  }

  expect tab.count(role(:dialog)) == 0
  expect text_of(tab, "#receipt button") == "Beg her pardon | Next customer"
  tab.key_up("escape")
  tab.press("escape")
  expect counter_of(tab) == "48.00 sec | Miss Lavender"
}

test "an Escape that's only repeating doesn't call the cup back" {
  tab = open_shop()
  tab.click("Make up in silver")
  tab.key_down("escape")
  tab.click("Let fly")
  wait(500ms)
  tab.key_repeat("escape")
  expect tab.is_visible("Call back")
  tab.key_up("escape")
  tab.press("escape")
  expect not tab.is_visible("Call back") and text_of(tab, "#tally") == "1s 6d exactly"
}

test "no key that's only repeating puts a receipt away, wherever the focus is" {
  set_time_limit(10m)
  is_in_day = each(true, false)
  tab = near_the_end(is_in_day)
  wait(2s)
  tab.key_up("left")
  buttons = tab.texts(css("#receipt button"))
  others: List<Text> = [css("#stage"), css("nav button", showing: "Silver Bells")]
    + (if is_in_day { [] } else { ["Let fly"] })
  for key in ["escape", "enter", "space", "up", "down", "w", "left", "right", "home", "end"] {
    // Behind Help, the key's first press does nothing to the receipt.
    tab.click("Help")
    tab.key_down(key)
    if key != "escape" { tab.click("Back to the till") }
    for target in buttons + others {
      tab.focus(target)
      tab.key_repeat(key)
    }

    tab.focus(buttons[0])
    tab.key_repeat(key)
    tab.key_up(key)
    expect has_receipt(tab)
  }
}

test "holding the launch key neither restarts the flight nor skips the receipt" {
  set_time_limit(3m)
  tab = open_shop()
  tab.click("Make up in silver")
  tab.key_down("up")
  tab.key_down("left")
  wait(1500ms)
  tab.press("w")
  expect text_of(tab, "[role=timer]").starts_with("22.")
  expect finish(tab) == "Delivered"
  tab.key_repeat("up")
  expect tab.count(css("#receipt")) == 1
}

test "a key that's pressed under Ctrl doesn't lean" {
  tab = open_shop()
  send(tab, "silver")
  tab.key_down("ctrl")
  tab.key_down("d")
  wait(6s)
  expect text_of(tab, "#prompt") == "Stopped at the fork! Lean to choose a branch."
}
