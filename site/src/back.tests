// A page test can't visit another site, so these leave for the game under another address. The
// browser keeps the page that was left, as it would then. test/back.mjs goes to another site.
import test_tabs { BrowserTab, wait }
import ./player {
  counter_of, let_her_give_up, open_day, open_shop, resume, send, steer_home, text_of,
}
import ./rules/days { after_asking }

with test_tabs

fn day_of(tab: BrowserTab) -> Text { text_of(tab, "#clock b, #pardon, .patience b") }

test "Back and Forward find the customers who were served since, and the pardon used" {
  set_time_limit(10m)
  visits = after_asking(3).visits
  tab = open_shop()
  resume(tab, visits[..1])
  expect counter_of(tab) == "11.84 sec | Miss Lavender"
  tab.visit("/?again")
  tab.click("Ask Miss Tippet")
  let_her_give_up(tab)
  wait(1s)
  tab.click("Beg her pardon")
  expect counter_of(tab) == "16.84 sec | Miss Lavender"
  for visit in visits[1..] {
    tab.click("Ask Miss Tippet")
    steer_home(tab, visit.packet, visit.coins)
    tab.press("escape")
  }

  for way in ["back", "forward", "back", "reload"] {
    match way {
      "back" => tab.back()
      "forward" => tab.forward()
      else => tab.reload()
    }

    expect day_of(tab) == "53.88 sec | Pardon used | Lady Thrupp"
  }

  tab.click("Ask Miss Tippet")
  let_her_give_up(tab)
  expect text_of(tab, "#receipt button") == "Next customer"
}

test "a day's cup that was flying as the page was left has been called back" {
  set_time_limit(3m)
  tab = open_day()
  send(tab, "coppers")
  wait(1s)
  tab.visit("/?elsewhere")
  tab.back()
  expect day_of(tab) == "48.00 sec | Pardon to be had | Miss Lavender"
  expect text_of(tab, ".balance dl div").contains("In the till 10s | In the cup 0d")
}
