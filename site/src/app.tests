import test_tabs { css }
import ./player { answer, finish, open_shop, steer_home, text_of }
import ./rules/packets { Packet }

with test_tabs

test "leaning right all the way gets the change there" {
  set_time_limit(3m)
  tab = open_shop()
  tab.click("Make up in silver")
  tab.press("up")
  tab.key_down("right")
  expect finish(tab) == "Delivered"
}

test "pressing the keys when Miss Tippet does wins first prize, and leads to the next order" {
  set_time_limit(3m)
  tab = open_shop()
  tab.click("Ask Miss Tippet")
  expect text_of(tab, ".put-back b") == "0 | 0 | 0 | 0 | 1 | 1" and tab.count(css("#rival")) == 1
  steer_home(tab, :ribbon, Packet.ribbon.plan().coins)
  expect finish(tab) == "Delivered"
  tab.click("Turn over")
  expect text_of(tab, ".rosette") == "1 | First prize | First prize"
  answer(tab, "Next order")
  expect text_of(tab, "#bill dl div") == "Gave 2s 6d | Spent 1s 2½d | Change 1s 3½d"
  expect tab.count(css("#rival")) == 0 and tab.count(css("#tries tbody tr")) == 0
}
