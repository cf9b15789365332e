import test_tabs { BoundingBox, BrowserTab, becomes_true, css, open_blank_tab, wait }
import ../player {
  Input, counter_of, has_receipt, hold, let_go, near_the_end, open_shop, send, wait_for_receipt,
}

with test_tabs

test "on a phone, taps that begin in a receipt's first second neither lose nor spend the pardon" {
  set_time_limit(5m)
  tab = open_blank_tab()
  tab.add_touch_screen()
  tab.visit("/")
  tab.set_frame_rate(10)
  tab.click("Open for the day")
  send(tab, "coppers")
  wait_for_receipt(tab, width: 390, height: 800)
  wait(100ms)
  tab.tap("Next customer")
  expect has_receipt(tab)
  wait(500ms)
  tab.tap("Beg her pardon")
  wait(300ms)
  tab.finger_down("Next customer", 20.0, 10.0)
  wait(600ms)
  tab.finger_up()
  expect has_receipt(tab) and counter_of(tab) == "48.00 sec | Mrs Pym"
  tab.tap("Beg her pardon")
  expect counter_of(tab) == "5.00 sec | Mrs Pym"
}

test "a click on Fly again does nothing after half a second, and launches after 1.2" {
  set_time_limit(3m)
  tab = open_shop()
  send(tab, "silver")
  tab.key_down("left")
  wait_for_receipt(tab)
  wait(500ms)
  tab.click("Fly again")
  expect has_receipt(tab)
  wait(700ms)
  tab.click("Fly again")
  expect tab.is_visible("Call back")
}

fn is_dimmed(tab: BrowserTab) -> Bool { tab.count(css("#receipt.early")) == 1 }

test "no press that begins before a receipt is ready changes it, or moves its focus" {
  set_time_limit(10m)
  (is_in_day, input) = (each(true, false), each(Input.finger, :mouse))
  tab = near_the_end(is_in_day)
  begins_in_flight = each(true, false)
  if begins_in_flight { hold(tab, input, css("#shop"), 640.0, 272.0) }
  expect not has_receipt(tab) and becomes_true(400ms, () => has_receipt(tab))
  buttons = tab.texts(css("#receipt button"))
  was_dimmed = is_dimmed(tab)

  if begins_in_flight {
    shop = tab.bounding_box(css("#shop"))
    spot = BoundingBox { x: shop.x + 640.0, y: shop.y + 272.0, width: 1.0, height: 1.0 }
    expect tab.bounding_box(buttons[1]).overlaps(spot)
  } else {
    for time in [500ms, 400ms] {
      for target in buttons + [css("#receipt h2")] {
        hold(tab, input, target, 20.0, 10.0)
        let_go(tab, input)
        expect has_receipt(tab)
      }

      wait(time)
    }

    hold(tab, input, buttons[0], 20.0, 10.0)
  }

  wait(1100ms)
  let_go(tab, input)
  expect tab.texts(css("#receipt button")) == buttons
  expect was_dimmed and not is_dimmed(tab)
  if is_in_day { expect tab.is_focused("Next customer") }

  hold(tab, input, buttons[1], 20.0, 10.0)
  let_go(tab, input)
  expect not has_receipt(tab)
}
