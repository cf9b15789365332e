import test_tabs { BrowserTab, css }
import ./player {
  balance_of, count_in, counter_of, drawer_of, finish, open_day, open_shop, resume, send,
  spill_a_penny, text_of,
}
import ./rules/sample_days { after_sending, farthingless }

with test_tabs

test "a day waits through a try at a packet and two reloads, and another tab has its own" {
  set_time_limit(3m)
  tab = open_shop()
  resume(tab, after_sending(farthingless))
  count_in(tab, [:shilling])
  expect balance_of(tab).contains("In the till 4s 7¾d | In the cup 1s |")
  tab.click("Silver Bells")
  expect drawer_of(tab) == "0 4 19 3 1 1"
  send(tab, "silver")
  tab.key_down("right")
  expect finish(tab) != "" and tab.count(css("#tries tbody tr")) == 1
  tab.key_up("right")

  other = open_day()
  expect counter_of(other) == "0.00 sec | Mrs Pym" and balance_of(other).contains("till 10s |")
  send(other, "silver")
  other.press("escape")

  tab.click("Back to the day")
  for _ in 0..2 { tab.reload() }
  expect counter_of(tab) == "61.95 sec | Lady Thrupp" and drawer_of(tab) == "1 9 21 4 3 1"
  expect balance_of(tab)
    == "Float 10s | From the safe ¼d | In all 10s ¼d | In the till 5s 7¾d | In the cup 0d"
      + " | With customers 4s 4½d | Spilled 0d | In all 10s ¼d"
  other.reload()
  expect counter_of(other) == "48.00 sec | Miss Lavender"
}

test "a fresh day waits for the flight, asks first, and leaves the spills on the floor" {
  set_time_limit(3m)
  tab = open_shop()
  tab.click("Open for the day")
  spill_a_penny([tab])
  expect balance_of(tab)
    .ends_with("till 8s 6d | In the cup 1s 5d | With customers 0d | Spilled 1d | In all 10s")
  tab.press("escape")
  send(tab, "silver")
  expect tab.is_disabled("Start a fresh day")
  tab.press("escape")

  tab.click("Start a fresh day")
  tab.click("Keep trading")
  expect counter_of(tab) == "106.00 sec | Nanny Oakes"
  tab.click("Start a fresh day")
  tab.click("Discard this day")
  for _ in 0..2 {
    expect counter_of(tab) == "0.00 sec | Mrs Pym" and drawer_of(tab) == "4 10 42 4 4 3"
    expect text_of(tab, "#floor") == "On the floor for good: 1d (1 penny)."
    tab.reload()
  }
}

test "clicking and reloading at random in a day never panics or unbalances it" {
  set_time_limit(5m)
  tab = open_shop()
  resume(tab, after_sending(farthingless[..each(0, 3)]))
  for _ in 0..12 {
    tab.run_random_steps(8)
    totals = tab.texts(css(".balance .total dd"))
    expect totals.first() == totals.last()
  }
}
