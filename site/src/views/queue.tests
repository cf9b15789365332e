import test_tabs { TestColor, css, wait }
import ../player {
  answer, count_in, counter_of, drawer_of, finish, open_day, open_shop, resume, send, spill_a_penny,
  steer_home, swing_wildly, text_of,
}
import ../rules/money { Coin }
import ../rules/sample_days { after_asking, after_sending, farthingless }

with test_tabs

test "a day opens with the float and six customers, and counting is untimed" {
  tab = open_day()
  expect tab.texts(css("#queue li")) == [
    "Mrs Pym 1s 6d", "Miss Lavender 1s 3½d", "Nanny Oakes 1s 7d", "Lady Thrupp 2s ¼d",
    "Widow Finch 10¾d", "The Mayoress 2s 3¾d",
  ]
  expect drawer_of(tab) == "4 10 42 4 4 3"
  count_in(tab, [:shilling, :shilling, :shilling])
  wait(5s)
  expect tab.is_disabled("Add a shilling") and tab.is_disabled("Let fly")
  expect counter_of(tab) == "0.00 sec | Mrs Pym" and text_of(tab, "#safe span") == ""

  // With no cup on the wire, there's nothing to call back.
  tab.press("escape")
  expect counter_of(tab) == "0.00 sec | Mrs Pym" and drawer_of(tab) == "4 10 42 4 4 0"
}

test "Mrs Pym has one flight and keeps her silver, and her packet gains no try or prize" {
  set_time_limit(3m)
  tab = open_day()
  tab.click("Ask Miss Tippet")
  expect text_of(tab, ".put-back b") == "0 | 0 | 0 | 0 | 3 | 0" and tab.count(css("#rival")) == 1
  steer_home(tab, :ribbon, List.filled(3, Coin.sixpence))
  expect text_of(tab, "#receipt h2") == "Delivered" and counter_of(tab) == "11.84 sec | Mrs Pym"
  expect text_of(tab, "#back li b") == "True to type."
  expect text_of(tab, "#receipt button") == "Next customer" and tab.count(css(".rosette")) == 0
  tab.press("up")
  expect tab.is_disabled("Add a penny") and tab.count(css("#receipt")) == 1

  answer(tab, "Next customer")
  expect counter_of(tab) == "11.84 sec | Miss Lavender" and drawer_of(tab) == "4 10 42 4 1 3"
  expect text_of(tab, "#queue .gone") == "Mrs Pym Delivered" and tab.count(css("#rival")) == 0
  count_in(tab, [:sixpence])
  expect tab.is_disabled("Add a sixpence")
  tab.click("Make up in silver")
  expect text_of(tab, ".put-back b") == "0 | 1 | 0 | 3 | 1 | 0"

  tab.click("Early Ribbon")
  expect tab.count(css("#tries tbody tr, .rosette, #queue")) == 0
  expect drawer_of(tab) == "4 4 18 2 2 1"
}

test "short change stays with the customer, and its spills on her order's floor" {
  set_time_limit(3m)
  tab = open_day()
  send(tab, "coppers")
  swing_wildly(tab)
  expect finish(tab) == "Short change" and text_of(tab, "#forfeit") == "That counts as 48.00 sec."
  expect counter_of(tab) == "48.00 sec | Mrs Pym" and drawer_of(tab) == "4 10 24 4 4 3"
  expect text_of(tab, "#floor") == "On the floor for good: 3d (3 pennies)."
  tab.click("Early Ribbon")
  expect tab.count(css("#front")) == 1
  expect text_of(tab, "#floor") == "On the floor for good: 3d (3 pennies)."
}

test "the coins go back in the till when a customer gives up" {
  set_time_limit(3m)
  tab = open_day()
  send(tab, "silver")
  expect drawer_of(tab) == "4 10 42 4 3 2"
  expect finish(tab) == "Too late" and drawer_of(tab) == "4 10 42 4 4 3"
  expect counter_of(tab) == "48.00 sec | Mrs Pym" and tab.count(css("#back")) == 1

  // The packet is the same one, but it turns back to its map.
  tab.click("Start a fresh day")
  tab.click("Discard this day")
  expect counter_of(tab) == "0.00 sec | Mrs Pym" and tab.count(css("#front")) == 1
}

test "calling the cup back, or leaving in mid-flight, loses the customer but not her coins" {
  set_time_limit(3m)
  tab = open_day()
  spill_a_penny([tab])
  expect text_of(tab, ".put-back b") == "0 | 0 | 17 | 0 | 0 | 0"
  way = each("Call back", "reload", "Early Ribbon", "Silver Bells")
  if way == "reload" { tab.reload() } else { tab.click(way) }
  if way is "Early Ribbon" | "Silver Bells" { tab.click("Back to the day") }
  expect counter_of(tab) == "48.00 sec | Miss Lavender" and drawer_of(tab) == "4 10 41 4 4 3"
  expect text_of(tab, "#queue .gone") == "Mrs Pym Called back"
  tab.click("Early Ribbon")
  expect text_of(tab, "#floor") == "On the floor for good: 1d (1 penny)."
}

test "the trip to the safe is told and timed as the next customer steps up, and not before" {
  set_time_limit(3m)
  tab = open_shop()
  resume(tab, after_sending(farthingless[..2]))
  count_in(tab, farthingless[2].coins())
  steer_home(tab, :bells, farthingless[2].coins())
  expect counter_of(tab) == "51.95 sec | Nanny Oakes" and drawer_of(tab) == "0 9 21 4 3 1"
  expect text_of(tab, "#safe span") == ""
  answer(tab, "Next customer")
  expect counter_of(tab) == "61.95 sec | Lady Thrupp" and drawer_of(tab) == "1 9 21 4 3 1"
  expect text_of(tab, "#safe span")
    == "Miss Tippet fetched 1 farthing from the safe, which added 10.00 sec."
}

test "opening the day in mid-try calls that cup back, and costs the day nothing" {
  tab = open_shop()
  send(tab, "silver")
  wait(1s)
  tab.click("Open for the day")
  expect counter_of(tab) == "0.00 sec | Mrs Pym" and drawer_of(tab) == "4 10 42 4 4 3"
}

test "the keyboard can reach the packets from the day" {
  tab = open_day()
  tab.press("tab")
  expect tab.is_focused("Early Ribbon") and tab.count(css("#queue")) == 1
}

// Her usual handful would take 23.63 sec, but the till no longer has it.
test "Miss Tippet's ghost flies the handful that she picked from the day's till" {
  set_time_limit(3m)
  tab = open_shop()
  resume(tab, after_asking(4))
  tab.click("Ask Miss Tippet")
  tab.click("Let fly")
  for (time, has_arrived) in [(25s, false), (1s, true)] {
    wait(time)
    color = tab.color_at(css("#beads"), 246.0, 310.0)
    expect (color == TestColor { r: 255, g: 255, b: 255, a: 255 }) == has_arrived
  }
}
