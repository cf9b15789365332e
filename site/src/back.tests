// A page test can't visit another site, so these leave for the game under another address. The
// browser keeps the page that was left, as it would then. test/back.mjs goes to another site.
import test_tabs { BrowserTab, open_blank_tab, wait }
import ./player {
  answer, counter_of, let_her_give_up, open_day, open_shop, resume, send, steer_home, text_of,
}
import ./rules/days { after_asking }

with test_tabs

fn day_of(tab: BrowserTab) -> Text { text_of(tab, "#clock b, #pardon, .patience b") }

test "Back and Forward find the customers who were served since, and the pardon used" {
  set_time_limit(10m)
  visits = after_asking(3).visits
  tab = open_shop()
  resume(tab, after_asking(1))
  expect counter_of(tab) == "11.84 sec | Miss Lavender"
  tab.visit("/?again")
  tab.click("Ask Miss Tippet")
  let_her_give_up(tab)
  answer(tab, "Beg her pardon")
  expect counter_of(tab) == "16.84 sec | Miss Lavender"
  for visit in visits[1..] {
    tab.click("Ask Miss Tippet")
    steer_home(tab, visit.packet, visit.coins)
    tab.press("escape")
  }

  for way in ["back", "forward", "back", "reload"] {
    match way {
      "back" => tab.back()
      "forward" => tab.forward()
      else => tab.reload()
    }

    expect day_of(tab) == "53.88 sec | Pardon used | Lady Thrupp"
  }

  tab.click("Ask Miss Tippet")
  let_her_give_up(tab)
  expect text_of(tab, "#receipt button") == "Next customer"
}

test "a day's cup that was flying as the page was left has been called back" {
  set_time_limit(3m)
  tab = open_day()
  send(tab, "coppers")
  wait(1s)
  tab.visit("/?elsewhere")
  tab.back()
  expect day_of(tab) == "48.00 sec | Pardon to be had | Miss Lavender"
  expect text_of(tab, ".balance dl div").contains("In the till 10s | In the cup 0d")
}

// These take a tab's day on from Widow Finch at the counter, in each way that changes what's kept.
fn trade(tab: BrowserTab, how: Str) {
  match how {
    "count" => tab.click("Make up in silver")
    "fly" => send(tab, "silver")
    "call back" => {
      send(tab, "silver")
      tab.press("escape")
    }
    "set aside" => tab.click("Silver Bells")
    else => for label in ["Start a fresh day", "Discard this day"] { tab.click(label) }
  }
}

fn all_but_the_address(tab: BrowserTab) -> Text { tab.screen().lines()[1..].join("\n") }

test "whatever a tab's two pages did to its day, Back shows just what a reload does" {
  set_time_limit(10m)
  tab = open_shop()
  resume(tab, after_asking(4))
  first = each("count", "fly", "set aside")
  trade(tab, first)
  tab.visit("/?again")
  if first == "set aside" { tab.click("Back to the day") }
  trade(tab, each("count", "fly", "call back", "set aside", "start afresh"))
  tab.back()
  found = all_but_the_address(tab)
  tab.reload()
  expect found == all_but_the_address(tab)
}

test "a single order's flight goes on after Back, and the day that's set aside is the latest" {
  set_time_limit(3m)
  tab = open_shop()
  send(tab, "silver")
  tab.visit("/?again")
  tab.click("Open for the day")
  trade(tab, "call back")
  tab.click("Early Ribbon")
  tab.back()
  expect tab.is_visible("Call back")
  tab.click("Back to the day")
  expect counter_of(tab) == "48.00 sec | Miss Lavender"
}

test "a copy of a tab has its own day, whichever of them goes on and whichever is away" {
  set_time_limit(3m)
  original = open_day()
  trade(original, "call back")
  twin = open_blank_tab()
  for key in original.stored_keys(:tab) { twin.store(:tab, key, original.stored(:tab, key)) }
  twin.visit("/")
  twin.set_frame_rate(10)
  (busy, idle) = each((original, twin), (twin, original))
  idle.visit("/?elsewhere")
  trade(busy, "call back")
  idle.back()
  for _ in 0..2 {
    expect counter_of(busy) == "106.00 sec | Nanny Oakes"
    expect counter_of(idle) == "48.00 sec | Miss Lavender"
    for tab in [busy, idle] { tab.reload() }
  }
}

test "Back finds the day as it was last kept, and not what a page couldn't save" {
  set_time_limit(3m)
  tab = open_day()
  tab.set_storage_full(true)
  for _ in 0..2 { trade(tab, "call back") }
  tab.visit("/?again")
  tab.set_storage_full(false)
  trade(tab, "call back")
  tab.back()
  for _ in 0..2 {
    expect counter_of(tab) == "48.00 sec | Miss Lavender"
    wait(1m)
    tab.reload()
  }
}

test "tabs that trade side by side each find their own day, even from an old copy of their storage" {
  set_time_limit(3m)
  tabs = [open_day(), open_day()]
  copies = tabs.map(tab => tab.stored_keys(:tab).map(key => (copy key, tab.stored(:tab, key))))
  for tab in tabs { send(tab, "silver") }
  for tab in tabs { tab.press("escape") }
  trade(tabs[0], "call back")
  for index, tab in tabs {
    for (key, text) in copies[index] { tab.store(:tab, key, text, is_heard: false) }
    tab.reload()
  }

  expect tabs.map(tab => counter_of(tab))
    == ["106.00 sec | Nanny Oakes", "48.00 sec | Miss Lavender"]
}

test "a single order's flight is gone after Back, if the tab has opened its day meanwhile" {
  set_time_limit(3m)
  tab = open_shop()
  tab.click("Silver Bells")
  send(tab, "silver")
  wait(1s)
  tab.visit("/?again")
  tab.click("Open for the day")
  tab.back()
  expect counter_of(tab) == "0.00 sec | Mrs Pym" and not tab.is_visible("Call back")
  expect text_of(tab, "#tally") == "Count 1s 6d into the cup"
  tab.click("Silver Bells")
  expect text_of(tab, "#tries p").starts_with("None yet.")
}

test "a copy of a tab that opens after its original has gone on starts from the day it was given" {
  original = open_day()
  twin = open_blank_tab()
  for key in original.stored_keys(:tab) { twin.store(:tab, key, original.stored(:tab, key)) }
  trade(original, "call back")
  twin.visit("/")
  expect counter_of(twin) == "0.00 sec | Mrs Pym"
}
