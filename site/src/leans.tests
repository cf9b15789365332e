import test_tabs { BrowserTab, css, open_tab, wait }
import ./player { Input, finish, hold, let_go, open_shop, resume, send, shrink, text_of }
import ./rules/sample_days { after_asking }

with test_tabs

// Lets fly and touches nothing. It uses keys, since a click could end a lean that had stuck.
fn stops_at_the_fork(tab: BrowserTab, metal: Str) -> Bool {
  tab.press_in("Make up in {metal}", "enter")
  tab.press("up")
  shrink(tab)
  wait(6s)
  text_of(tab, "#prompt").starts_with("Stopped at the fork!")
}

// A day's sixth flight, in which this is holding the cup to the left.
fn leaning_by(input: Input) -> BrowserTab {
  tab = open_shop()
  resume(tab, after_asking(5))
  tab.click("Ask Miss Tippet")
  tab.click("Let fly")
  hold(tab, input, css("#shop"), 100.0, 200.0)
  tab
}

test "a lean that's let go over the ledger doesn't steer the next day's cup" {
  set_time_limit(10m)
  (input, key) = each((Input.mouse, "escape"), (Input.finger, "escape"), (Input.mouse, "enter"))
  tab = leaning_by(input)
  if key == "enter" { expect finish(tab) != "" and tab.is_focused("Cash up") }

  tab.press(key)
  let_go(tab, input)
  tab.press_in("Start a fresh day", "enter")
  expect stops_at_the_fork(tab, "coppers")
}

test "a key that's let go on another page doesn't steer the cup after Forward" {
  set_time_limit(3m)
  tab = open_tab("/?elsewhere")
  tab.visit("/")
  tab.set_frame_rate(10)
  tab.resize(726, 620)
  send(tab, "silver")
  tab.key_down("left")
  tab.back()
  tab.key_up("left")
  tab.forward()
  tab.press("escape")
  expect stops_at_the_fork(tab, "silver")
}

test "whatever holds a lean, and wherever it's let go, the next cup hangs plumb" {
  set_time_limit(10m)
  input = each(Input.left_key, :mouse, :finger)
  tab = leaning_by(input)
  place = each("in flight", "ledger", "help", "another order", "another page", "another window")
  match place {
    "ledger" | "help" | "another order" => tab.press("escape")
    "another page" => tab.visit("/?elsewhere")
    "another window" => tab.hide()
    else => wait(100ms)
  }

  if place == "another order" { tab.press_in("Silver Bells", "enter") }
  if place == "help" { tab.press_in("Help", "enter") }
  if place == "another window" { tab.show() }
  let_go(tab, input)
  if place == "another page" { tab.back() }
  tab.press("escape")
  tab.press_in("Early Ribbon", "enter")
  expect stops_at_the_fork(tab, "silver")
}

test "a key that's let go under the Command key doesn't go on leaning" {
  tab = open_shop()

  // A Mac never reports that, so nor does this test.
  tab.key_down("left")
  tab.key_down("meta")
  tab.key_up("meta")
  expect stops_at_the_fork(tab, "silver")
}
