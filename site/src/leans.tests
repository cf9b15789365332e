import test_tabs { BrowserTab, css, open_tab, wait }
import ./player { finish, open_shop, resume, send, text_of }
import ./rules/days { after_asking }

with test_tabs

// Lets fly and touches nothing.
fn stops_at_the_fork(tab: BrowserTab, metal: Str) -> Bool {
  send(tab, metal)
  wait(6s)
  text_of(tab, "#prompt").starts_with("Stopped at the fork!")
}

// A day's sixth flight, in which this is holding the cup to the left.
fn leaning_by(holder: Str) -> BrowserTab {
  tab = open_shop()
  resume(tab, after_asking(5).visits)
  tab.click("Ask Miss Tippet")
  tab.click("Let fly")
  match holder {
    "key" => tab.key_down("left")
    "finger" => tab.finger_down(css("#shop"), 100.0, 200.0)
    else => {
      tab.point_at(css("#shop"), 100.0, 200.0)
      tab.pointer_down()
    }
  }

  tab
}

fn let_go(tab: BrowserTab, holder: Str) {
  match holder {
    "key" => tab.key_up("left")
    "finger" => tab.finger_up()
    else => tab.pointer_up()
  }
}

test "a lean that's let go over the ledger doesn't steer the next day's cup" {
  set_time_limit(10m)
  (holder, key) = each(("mouse", "escape"), ("finger", "escape"), ("mouse", "enter"))
  tab = leaning_by(holder)
  if key == "enter" { expect finish(tab) != "" and tab.is_focused("Cash up") }

  tab.press(key)
  let_go(tab, holder)
  tab.press_in("Start a fresh day", "enter")
  expect stops_at_the_fork(tab, "coppers")
}

test "a key that's let go on another page doesn't steer the cup after Forward" {
  set_time_limit(3m)
  tab = open_tab("/?elsewhere")
  tab.visit("/")
  tab.set_frame_rate(10)
  tab.resize(726, 620)
  send(tab, "silver")
  tab.key_down("left")
  tab.back()
  tab.key_up("left")
  tab.forward()
  tab.press("escape")
  expect stops_at_the_fork(tab, "silver")
}
