import test_tabs { css, wait }
import ../player { has_receipt, open_shop, send, text_of, wait_for_receipt }

with test_tabs

test "the cup can be launched only while it holds the exact change" {
  tab = open_shop()
  expect text_of(tab, "#tally") == "Count 1s 6d into the cup" and tab.is_disabled("Let fly")
  tab.click("Add a shilling")
  tab.click("Add a farthing")
  expect text_of(tab, "#tally") == "1s ¼d, with 5¾d to go" and tab.is_disabled("Let fly")
  tab.click("Add a sixpence")
  expect text_of(tab, "#tally") == "1s 6¼d is ¼d too much" and tab.is_disabled("Let fly")

  tab.press("up")
  tab.click("Put back a farthing")
  expect text_of(tab, "#tally") == "1s 6d exactly" and tab.is_enabled("Let fly")
}

test "coins leave the till as they're counted, until it runs out" {
  tab = open_shop()
  expect text_of(tab, ".drawer small") == "4 left | 4 left | 18 left | 2 left | 2 left | 1 left"
  for _ in 0..2 { tab.click("Add a threepence") }
  expect tab.is_disabled("Add a threepence") and tab.is_enabled("Add a shilling")
  tab.click("Make up in coppers")
  expect text_of(tab, ".drawer small") == "4 left | 4 left | 6 left | 0 left | 2 left | 1 left"
  expect text_of(tab, ".put-back b") == "0 | 0 | 12 | 2 | 0 | 0"
  tab.click("Empty the cup")
  expect text_of(tab, ".put-back b") == "0 | 0 | 0 | 0 | 0 | 0"
}

test "making up a full cup counts it afresh, and the gauges follow" {
  tab = open_shop()
  tab.click("Make up in coppers")
  expect text_of(tab, "#handling") == "169.2 g · spills at 52° · clears sleeves"
  tab.click("Make up in silver")
  expect text_of(tab, "#handling") == "8.5 g · spills at 68° · stalls in sleeves"
}

test "the till is shut while the cup is away, and opens when it's called back" {
  tab = open_shop()
  tab.click("Make up in silver")
  tab.click("Let fly")
  expect tab.is_disabled("Add a penny")
  tab.press("escape")
  expect tab.is_enabled("Add a penny") and text_of(tab, "#tally") == "1s 6d exactly"
}

test "each compartment holds its coin and its count, at any width" {
  set_time_limit(3m)
  tab = open_shop()
  tab.click("Make up in coppers")
  var too_narrow = List<Int>()
  for width in 326..1400 by 25 {
    tab.resize(width, 620)
    if tab.overflows_horizontally(css(".drawer li, .put-back")) { too_narrow.push(width) }
  }

  expect too_narrow == []
}

test "adding a coin puts a single order's receipt away at once, and its try stays listed" {
  set_time_limit(3m)
  tab = open_shop()
  send(tab, "silver")
  tab.key_down("left")
  wait_for_receipt(tab)
  expect text_of(tab, "#receipt h2, #receipt dl div:last-child dd, #receipt .rosette")
    == "Delivered | 15.05 sec | Second prize"
  expect text_of(tab, "#back li") == "A healthy plant. Miss Tippet trains hers up other branches."

  wait(200ms)
  tab.click("Add a penny")
  expect not has_receipt(tab) and text_of(tab, "#tally") == "1s 7d is 1d too much"
  expect text_of(tab, "#tries tbody tr") == "1 1 shilling, 1 sixpence 15.05 sec best"
  tab.click("Make up in coppers")
  expect text_of(tab, ".put-back b") == "0 | 0 | 18 | 0 | 0 | 0"
}
