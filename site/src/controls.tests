import test_tabs { BrowserTab, css, open_tab, wait }
import ./player {
  Input, drawn_lean, finish, hold, let_go, open_shop, resume, send, shrink, text_of,
}
import ./rules/sample_days { after_asking }

with test_tabs

// A page test's keyboard is always a US one, so the first two make their own events.

test "on a French keyboard, the key marked A leans left, and the one marked Q does nothing" {
  expect side_of(KeyEvent { key: "a", code: "KeyQ" }) == :left
  expect side_of(KeyEvent { key: "q", code: "KeyA" }) is none
}

test "wherever a letter is, and in either case, just A and D lean" {
  letter = "{Char(u8(each(97..=122)))}"
  key = each(copy letter, letter.upper_ascii())
  side = side_of(KeyEvent { key, code: each("KeyA", "KeyD", "KeyH"), shift: each(false, true) })
  expect (side == :left) == (letter == "a") and (side == :right) == (letter == "d")
}

// Lets fly, looks at the cup before the first fork, and calls it back.
fn lean_after_launch(tab: BrowserTab) -> Text {
  tab.click("Let fly")
  wait(1400ms)
  drawn = drawn_lean(tab)
  tab.click("Call back")
  drawn
}

test "letting go of the second key goes back to the first" {
  tab = open_shop()
  send(tab, "silver")
  tab.key_down("d")
  tab.key_down("left")
  tab.key_up("left")
  wait(1400ms)
  expect drawn_lean(tab) == "right"
}

test "a lean ends when its key is let go, even if Shift has changed meanwhile" {
  tab = open_shop()
  tab.click("Make up in silver")
  starts_shifted = each(false, true)
  if starts_shifted { tab.key_down("shift") }
  tab.key_down("a")
  if starts_shifted { tab.key_up("shift") } else { tab.key_down("shift") }
  expect lean_after_launch(tab) == "left"
  tab.key_up("a")
  expect lean_after_launch(tab) == "plumb"
}

test "a finger leans the cup to the side that it has slid to, until its touch is interrupted" {
  tab = open_shop()
  send(tab, "silver")
  tab.finger_down(css("#shop"), 600.0, 200.0)
  tab.finger_move(css("#shop"), 100.0, 200.0)
  wait(1200ms)
  expect drawn_lean(tab) == "left"

  tab.cancel_touch()
  tab.click("Call back")
  tab.click("Let fly")
  wait(1400ms)
  expect drawn_lean(tab) == "plumb"
}

// Hiding the tab takes the focus from its window, and the page never hears the key come up.
test "a held key is let go each time that the window loses the focus" {
  set_time_limit(3m)
  tab = open_shop()
  tab.click("Make up in silver")
  for key in ["left", "right"] {
    tab.key_down(key)
    expect lean_after_launch(tab) == key
    tab.hide()
    tab.show()
    expect lean_after_launch(tab) == "plumb"
  }

  tab.key_up("left")
  tab.key_down("left")
  expect lean_after_launch(tab) == "left"
}

// The menu takes the button's release, so the page never hears of it.
test "a press on the shop that opens the browser's menu doesn't lean the next flight" {
  tab = open_shop()
  tab.click("Make up in silver")
  tab.point_at(css("#shop"), 100.0, 200.0)
  tab.pointer_down()
  tab.fire_event(css("#shop"), "contextmenu")
  tab.press("up")
  wait(1400ms)
  expect drawn_lean(tab) == "plumb"
}

test "a held key is let go wherever the browser's menu opens" {
  set_time_limit(3m)
  tab = open_shop()
  tab.click("Make up in silver")
  for place in ["#shop", "#bill", "h1", "#tally"] {
    tab.key_down("left")
    tab.right_click(css(place))
    expect lean_after_launch(tab) == "plumb"
    tab.key_up("left")
  }
}

// A phone asks for the menu whenever a finger is held still.
test "the browser's menu doesn't open on the shop in flight, so a lean goes on" {
  tab = open_shop()
  send(tab, "silver")
  tab.finger_down(css("#shop"), 100.0, 200.0)
  tab.right_click(css("#shop"))
  wait(1400ms)
  expect drawn_lean(tab) == "left"
}

// Lets fly and touches nothing. It uses keys, since a click could end a lean that had stuck.
fn stops_at_the_fork(tab: BrowserTab, metal: Str) -> Bool {
  tab.press_in("Make up in {metal}", "enter")
  tab.press("up")
  shrink(tab)
  wait(6s)
  text_of(tab, "#prompt").starts_with("Stopped at the fork!")
}

// A day's sixth flight, in which this is holding the cup to the left.
fn leaning_by(input: Input) -> BrowserTab {
  tab = open_shop()
  resume(tab, after_asking(5))
  tab.click("Ask Miss Tippet")
  tab.click("Let fly")
  hold(tab, input, css("#shop"), 100.0, 200.0)
  tab
}

test "a lean that's let go over the ledger doesn't steer the next day's cup" {
  set_time_limit(10m)
  (input, key) = each((Input.mouse, "escape"), (Input.finger, "escape"), (Input.mouse, "enter"))
  tab = leaning_by(input)
  if key == "enter" { expect finish(tab) != "" and tab.is_focused("Cash up") }

  tab.press(key)
  let_go(tab, input)
  tab.press_in("Start a fresh day", "enter")
  expect stops_at_the_fork(tab, "coppers")
}

test "a key that's let go on another page doesn't steer the cup after Forward" {
  set_time_limit(3m)
  tab = open_tab("/?elsewhere")
  tab.visit("/")
  tab.set_frame_rate(10)
  tab.resize(726, 620)
  send(tab, "silver")
  tab.key_down("left")
  tab.back()
  tab.key_up("left")
  tab.forward()
  tab.press("escape")
  expect stops_at_the_fork(tab, "silver")
}

test "whatever holds a lean, and wherever it's let go, the next cup hangs plumb" {
  set_time_limit(10m)
  input = each(Input.left_key, :mouse, :finger)
  tab = leaning_by(input)
  place = each("in flight", "ledger", "help", "another order", "another page", "another window")
  match place {
    "ledger" | "help" | "another order" => tab.press("escape")
    "another page" => tab.visit("/?elsewhere")
    "another window" => tab.hide()
    else => wait(100ms)
  }

  if place == "another order" { tab.press_in("Silver Bells", "enter") }
  if place == "help" { tab.press_in("Help", "enter") }
  if place == "another window" { tab.show() }
  let_go(tab, input)
  if place == "another page" { tab.back() }
  tab.press("escape")
  tab.press_in("Early Ribbon", "enter")
  expect stops_at_the_fork(tab, "silver")
}

test "a key that's let go under the Command key doesn't go on leaning" {
  tab = open_shop()

  // A Mac never reports that, so nor does this test.
  tab.key_down("left")
  tab.key_down("meta")
  tab.key_up("meta")
  expect stops_at_the_fork(tab, "silver")
}
