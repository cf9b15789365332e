import test_tabs { BoundingBox, BrowserTab, becomes_true, css, open_blank_tab, role, wait }
import ../player {
  counter_of, has_receipt, open_day, open_shop, send, spill_a_penny, text_of, wait_for_receipt,
}

with test_tabs

test "on a phone, taps that begin in a receipt's first second neither lose nor spend the pardon" {
  set_time_limit(5m)
  tab = open_blank_tab()
  tab.add_touch_screen()
  tab.visit("/")
  tab.set_frame_rate(10)
  tab.click("Open for the day")
  send(tab, "coppers")
  wait_for_receipt(tab, width: 390, height: 800)
  wait(100ms)
  tab.tap("Next customer")
  expect has_receipt(tab)
  wait(500ms)
  tab.tap("Beg her pardon")
  wait(300ms)
  tab.finger_down("Next customer", 20.0, 10.0)
  wait(600ms)
  tab.finger_up()
  expect has_receipt(tab) and counter_of(tab) == "48.00 sec | Mrs Pym"
  tab.tap("Beg her pardon")
  expect counter_of(tab) == "5.00 sec | Mrs Pym"
}

test "a click on Fly again does nothing after half a second, and launches after 1.2" {
  set_time_limit(3m)
  tab = open_shop()
  send(tab, "silver")
  tab.key_down("left")
  wait_for_receipt(tab)
  wait(500ms)
  tab.click("Fly again")
  expect has_receipt(tab)
  wait(700ms)
  tab.click("Fly again")
  expect tab.is_visible("Call back")
}

test "an Escape that's held to close Help leaves the receipt, and the next puts it away" {
  set_time_limit(5m)
  tab = open_day()
  send(tab, "coppers")
  wait_for_receipt(tab)
  tab.click("Help")
  tab.key_down("escape")
  for _ in 0..10 {
    wait(200ms)
    tab.key_repeat("escape")
  }

  expect tab.count(role(:dialog)) == 0
  expect text_of(tab, "#receipt button") == "Beg her pardon | Next customer"
  tab.key_up("escape")
  tab.press("escape")
  expect counter_of(tab) == "48.00 sec | Miss Lavender"
}

test "a key that's pressed afresh puts a receipt away at once" {
  set_time_limit(5m)
  tab = open_day()
  send(tab, "silver")
  tab.key_down("left")
  wait_for_receipt(tab)
  wait(200ms)
  tab.press(each("escape", "enter", "space"))
  expect text_of(tab, ".patience b") == "Miss Lavender"
}

fn is_dimmed(tab: BrowserTab) -> Bool { tab.count(css("#receipt.early")) == 1 }

// Flies to within 0.3 seconds of a receipt with two buttons, in a day or at a single order.
fn near_the_end(is_in_day: Bool) -> BrowserTab {
  tab = if is_in_day { open_day() } else { open_shop() }
  tab.resize(320, 100)
  if is_in_day { spill_a_penny(tab) } else { send(tab, "silver") }
  tab.key_down("left")
  wait(if is_in_day { 13100ms } else { 14800ms })
  tab.resize(726, 620)
  tab
}

fn press_at(tab: BrowserTab, target: Str, x: F64, y: F64, is_finger: Bool) {
  if is_finger {
    tab.finger_down(target, x, y)
  } else {
    tab.point_at(target, x, y)
    tab.pointer_down()
  }
}

fn let_go(tab: BrowserTab, is_finger: Bool) {
  if is_finger { tab.finger_up() } else { tab.pointer_up() }
}

test "no press that begins before a receipt is ready changes it, or moves its focus" {
  set_time_limit(10m)
  (is_in_day, is_finger) = (each(true, false), each(true, false))
  tab = near_the_end(is_in_day)
  begins_in_flight = each(true, false)
  if begins_in_flight { press_at(tab, css("#shop"), 640.0, 272.0, is_finger) }
  expect not has_receipt(tab) and becomes_true(400ms, () => has_receipt(tab))
  buttons = tab.texts(css("#receipt button"))
  was_dimmed = is_dimmed(tab)

  if begins_in_flight {
    shop = tab.bounding_box(css("#shop"))
    spot = BoundingBox { x: shop.x + 640.0, y: shop.y + 272.0, width: 1.0, height: 1.0 }
    expect tab.bounding_box(buttons[1]).overlaps(spot)
  } else {
    for time in [500ms, 400ms] {
      for target in buttons + [css("#receipt h2")] {
        press_at(tab, target, 20.0, 10.0, is_finger)
        let_go(tab, is_finger)
        expect has_receipt(tab)
      }

      wait(time)
    }

    press_at(tab, buttons[0], 20.0, 10.0, is_finger)
  }

  wait(1100ms)
  let_go(tab, is_finger)
  expect tab.texts(css("#receipt button")) == buttons
  expect was_dimmed and not is_dimmed(tab)
  if is_in_day { expect tab.is_focused("Next customer") }

  press_at(tab, buttons[1], 20.0, 10.0, is_finger)
  let_go(tab, is_finger)
  expect not has_receipt(tab)
}

test "no key that's only repeating puts a receipt away, wherever the focus is" {
  set_time_limit(10m)
  is_in_day = each(true, false)
  tab = near_the_end(is_in_day)
  wait(2s)
  tab.key_up("left")
  buttons = tab.texts(css("#receipt button"))
  others: List<Text> = [css("#stage"), css("nav button", showing: "Silver Bells")]
    + (if is_in_day { [] } else { ["Let fly"] })
  for key in ["escape", "enter", "space", "up", "down", "w", "left", "right", "home", "end"] {
    // Behind Help, the key's first press does nothing to the receipt.
    tab.click("Help")
    tab.key_down(key)
    if key != "escape" { tab.click("Back to the till") }
    for target in buttons + others {
      tab.focus(target)
      tab.key_repeat(key)
    }

    tab.focus(buttons[0])
    tab.key_repeat(key)
    tab.key_up(key)
    expect has_receipt(tab)
  }
}

test "an Escape that's only repeating doesn't call the cup back" {
  tab = open_shop()
  tab.click("Make up in silver")
  tab.key_down("escape")
  tab.click("Let fly")
  wait(500ms)
  tab.key_repeat("escape")
  expect tab.is_visible("Call back")
  tab.key_up("escape")
  tab.press("escape")
  expect not tab.is_visible("Call back") and text_of(tab, "#tally") == "1s 6d exactly"
}
