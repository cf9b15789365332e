import test_tabs { BrowserTab, becomes_true, css, open_blank_tab, role, wait }
import ../player { counter_of, open_day, open_shop, send, text_of }

with test_tabs

fn has_receipt(tab: BrowserTab) -> Bool { tab.count(css("#receipt")) == 1 }

// Waits for the very frame that brings up the receipt. That takes many, so the window is tiny
// meanwhile.
fn wait_for_receipt(tab: BrowserTab, width: Int = 726, height: Int = 620) {
  tab.resize(320, 100)
  expect becomes_true(1m, () => has_receipt(tab))
  tab.resize(width, height)
}

test "on a phone, taps that begin in a receipt's first second neither lose nor spend the pardon" {
  set_time_limit(5m)
  tab = open_blank_tab()
  tab.add_touch_screen()
  tab.visit("/")
  tab.set_frame_rate(10)
  tab.click("Open for the day")
  send(tab, "coppers")
  wait_for_receipt(tab, width: 390, height: 800)
  wait(100ms)
  tab.tap("Next customer")
  expect has_receipt(tab)
  wait(500ms)
  tab.tap("Beg her pardon")
  wait(300ms)
  tab.finger_down("Next customer", 20.0, 10.0)
  wait(600ms)
  tab.finger_up()
  expect has_receipt(tab) and counter_of(tab) == "48.00 sec | Mrs Pym"
  tab.tap("Beg her pardon")
  expect counter_of(tab) == "5.00 sec | Mrs Pym"
}

test "a click on Fly again does nothing after half a second, and launches after 1.2" {
  set_time_limit(3m)
  tab = open_shop()
  send(tab, "silver")
  tab.key_down("left")
  wait_for_receipt(tab)
  wait(500ms)
  tab.click("Fly again")
  expect has_receipt(tab)
  wait(700ms)
  tab.click("Fly again")
  expect tab.is_visible("Call back")
}

test "an Escape that's held to close Help leaves the receipt, and the next puts it away" {
  set_time_limit(5m)
  tab = open_day()
  send(tab, "coppers")
  wait_for_receipt(tab)
  tab.click("Help")
  tab.key_down("escape")
  for _ in 0..10 {
    wait(200ms)
    tab.key_repeat("escape")
  }

  expect tab.count(role(:dialog)) == 0
  expect text_of(tab, "#receipt button") == "Beg her pardon | Next customer"
  tab.key_up("escape")
  tab.press("escape")
  expect counter_of(tab) == "48.00 sec | Miss Lavender"
}

test "a key that's pressed afresh puts a receipt away at once" {
  set_time_limit(5m)
  tab = open_day()
  send(tab, "silver")
  tab.key_down("left")
  wait_for_receipt(tab)
  wait(200ms)
  tab.press(each("escape", "enter", "space"))
  expect text_of(tab, ".patience b") == "Miss Lavender"
}
