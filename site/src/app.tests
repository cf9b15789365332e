import test_tabs { css, wait }
import ./player { answer, finish, open_shop, text_of }
import ./rules/cashier
import ./rules/packets { Packet }

with test_tabs

test "leaning right all the way gets the change there" {
  set_time_limit(3m)
  tab = open_shop()
  tab.click("Make up in silver")
  tab.press("up")
  tab.key_down("right")
  expect finish(tab) == "Delivered"
}

test "pressing the keys when Miss Tippet does wins first prize, and leads to the next order" {
  set_time_limit(3m)
  hers = cashier.fly(Packet.ribbon.order(), Packet.ribbon.plan()) else panic("it wasn't launched")
  tab = open_shop()
  tab.click("Ask Miss Tippet")
  expect text_of(tab, ".put-back b") == "0 | 0 | 0 | 0 | 1 | 1" and tab.count(css("#rival")) == 1
  tab.press("up")
  for index, lean in hers.leans {
    if index == 0 { wait(10ms * lean.tick) }
    if lean.side is some(side) { tab.key_down(side.name) }
    wait(10ms * ((hers.leans.get(index + 1)?.tick else hers.ticks) - lean.tick))
    if lean.side is some(side) { tab.key_up(side.name) }
  }

  expect finish(tab) == "Delivered"
  tab.click("Turn over")
  expect text_of(tab, ".rosette") == "1 | First prize | First prize"
  answer(tab, "Next order")
  expect text_of(tab, "#bill dl div") == "Gave 2s 6d | Spent 1s 2½d | Change 1s 3½d"
  expect tab.count(css("#rival")) == 0 and tab.count(css("#tries tbody tr")) == 0
}
