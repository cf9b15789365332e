import test_tabs { wait }
import ../player { finish, open_shop, send, swing_wildly, text_of }

with test_tabs

test "the bill shows how the change comes about" {
  tab = open_shop()
  expect text_of(tab, "#bill dl div") == "Gave 2s 6d | Spent 1s | Change 1s 6d"
  expect text_of(tab, "[role=timer]") == "24.00 sec left"
}

test "a cup that isn't leaned waits at the first fork, and arrives late" {
  set_time_limit(3m)
  tab = open_shop()
  send(tab, "coppers")
  wait(10s)
  expect text_of(tab, "#prompt") == "Stopped at the fork! Lean to choose a branch."
  tab.key_down("a")
  expect finish(tab) == "Late" and text_of(tab, "[role=timer]").ends_with("over")
}

test "silver is caught by the first sleeve" {
  set_time_limit(3m)
  tab = open_shop()
  send(tab, "silver")
  tab.key_down("right")
  wait(8s)
  expect text_of(tab, "#prompt").starts_with("Caught in a sleeve!")
  expect finish(tab) == "Delivered"
  expect text_of(tab, "#receipt dl div")
    .starts_with("In the cup 1s 6d | On the floor 0d | Sent 1s 6d")
}

test "the receipt accounts for what was spilled" {
  set_time_limit(3m)
  tab = open_shop()
  send(tab, "coppers")
  swing_wildly(tab)
  expect text_of(tab, "#prompt") == "There goes a penny!"
  expect finish(tab) == "Short change"
  expect text_of(tab, "#receipt dl div")
    .starts_with("In the cup 1s 3d | On the floor 3d | Sent 1s 6d")
  expect text_of(tab, "#back li").starts_with("Shelter from wind. Shed 3d by swinging past 52°.")
}
