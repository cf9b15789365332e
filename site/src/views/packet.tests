import json
import test_tabs { css, wait }
import ../player {
  count_in, finish, open_day, open_shop, resume, save_win, send, shrink, steer_home, swing_wildly,
  text_of,
}
import ../rules/cashier
import ../rules/daybook { Entries, Line }
import ../rules/packets { Packet }
import ../rules/sample_days { after_asking, after_sending, farthingless, thrifty }

with test_tabs

test "choosing another packet in mid-flight starts its order with an empty cup" {
  tab = open_shop()
  expect text_of(tab, "#front .contents") == "3 forks · 2 muslins · 1 sleeve · 2 bells"
  send(tab, "silver")
  tab.click("Silver Bells")
  expect text_of(tab, "#front h2, #front .price") == "‘Silver Bells’ | 1s 7d"
  expect text_of(tab, "#front .contents") == "4 forks · 4 sleeves · 8 bells"
  expect text_of(tab, "#tally") == "Count 1s 7d into the cup" and tab.is_enabled("Add a penny")
}

test "choosing the packet that's already chosen keeps the count" {
  tab = open_shop()
  tab.click("Make up in silver")
  tab.click("Early Ribbon")
  expect text_of(tab, "#tally") == "1s 6d exactly"
}

test "a reload keeps the packet in hand with an empty cup, and another tab flies on" {
  (tab, other) = (open_shop(), open_shop())
  send(other, "silver")
  tab.click("Silver Bells")
  tab.click("Add a shilling")
  tab.reload()
  expect text_of(tab, "#tally, #front h2") == "Count 1s 7d into the cup | ‘Silver Bells’"
  expect text_of(other, "#front h2") == "‘Early Ribbon’" and other.is_visible("Call back")
}

test "whichever packets two tabs choose, each has its own after a reload" {
  set_time_limit(3m)
  tabs = [open_shop(), open_shop()]
  for turn in 0..Packet.all.size {
    chosen = [Packet.all[turn], Packet.all[(turn + 1) % Packet.all.size]]
    for index, tab in tabs { tab.click(chosen[index].variety) }
    for index, tab in tabs {
      tab.reload()
      expect text_of(tab, "#front h2") == "‘{chosen[index].variety}’"
    }
  }
}

test "the cup's bead climbs the arch" {
  tab = open_shop()
  tab.resize(1280, 620)
  send(tab, "silver")
  expect tab.color_at(css("#beads"), 54.0, 222.0).a == 0

  // It waits at the first fork, which is 14% of the way round an arch that's 622 units long.
  wait(2s)
  expect tab.color_at(css("#beads"), 54.0, 222.0).a == 255
}

test "a finished flight is plotted on the back, on the side that it leaned to" {
  set_time_limit(3m)
  tab = open_shop()
  tab.click("Turn over")
  expect text_of(tab, "#back li b") == "Not yet sown."
  expect text_of(tab, ".prizes span")
    == "First prize 12.15 sec | Second prize 17.92 sec | Third prize 24.00 sec"
  send(tab, "coppers")
  expect tab.count(css("#front")) == 1
  tab.key_down("left")
  expect finish(tab) == "Delivered" and text_of(tab, "#back li b") == "Sow thinly."

  // A held lean is 28° or a little more, at 1.1 units to a degree from the cane at 150.
  wait(1s)
  expect any x in 105..122 { tab.color_at(css("#swings"), F64(x), 140.0).a > 0 }
  expect every x in 178..195 { tab.color_at(css("#swings"), F64(x), 140.0).a == 0 }
}

test "a late try's receipt isn't joined by praise for another tab's delivery" {
  set_time_limit(3m)
  tab = open_shop()
  send(tab, "coppers")
  wait(10s)
  tab.key_down("left")
  expect finish(tab) == "Late"

  hers = cashier.fly(Packet.ribbon.order(), Packet.ribbon.plan()) else panic("it wasn't launched")
  tried = Entries().try_of(hers) else panic("it isn't over")
  line = Line { packet: :ribbon, time: Int.max_value(), note: :tried(tried) }
  tab.store_file("lines/hers", json.encode(line).bytes)
  expect text_of(tab, "#tries tbody small") == "best | late"
  expect text_of(tab, "#back li b") == "Late to flower. | Train early. | Sow thinly."
}

test "Miss Tippet's pick for Lady Thrupp is true to type in a day, but too heavy on its own" {
  set_time_limit(5m)
  visits = after_asking(4).visits
  expect visits[3].coins == thrifty[3].coins()
  tab = open_shop()
  is_in_day = each(true, false)
  if is_in_day { resume(tab, after_asking(3)) } else { tab.click("Leg-o’-Mutton") }
  count_in(tab, visits[3].coins)
  steer_home(tab, :mutton, visits[3].coins)
  expect text_of(tab, "#receipt dl div:last-child dd, #back li b")
    == if is_in_day { "20.73 sec | True to type." } else { "20.73 sec | Sow thinly." }
}

test "in a day, a handful that's slower than her pick is still told to sow thinly" {
  set_time_limit(3m)
  tab = open_day()
  count_in(tab, thrifty[0].coins())
  steer_home(tab, :ribbon, thrifty[0].coins())
  expect text_of(tab, "#receipt dl div:last-child dd, #back li b") == "13.58 sec | Sow thinly."
}

test "a spill is told of her heap from the day's till, or else of the single order's" {
  set_time_limit(3m)
  (is_in_day, heap) = each((true, "3 coins hold to 67°"), (false, "2 coins hold to 68°"))
  tab = if is_in_day { open_day() } else { open_shop() }
  send(tab, "coppers")
  shrink(tab)
  swing_wildly(tab)
  expect finish(tab) == "Short change"
  expect text_of(tab, "#back li").contains("Miss Tippet’s {heap}.")
}

test "without a receipt, a flight is still judged by the till that its own customer found" {
  set_time_limit(3m)
  tab = open_shop()

  // This is the best day's flight. Its Lady Thrupp found no sixpence, though today's does.
  save_win(tab, "a", after_asking(6))
  resume(tab, after_sending(farthingless))
  tab.click("Turn over")
  expect text_of(tab, "#back li b") == "True to type."

  // At the ledger it's the Mayoress's. The usual handful is a lower heap, but isn't in her till.
  var today = after_sending(thrifty[..5])
  turn = sample_days.turn_of(today)
  coppers = turn.books.till.make_up(turn.packet.order().change(), [], :copper) else panic("it can")
  expect coppers.size == 13 and turn.choice.coins.size == 13
  today = sample_days.after_swinging(today, coppers)
  resume(tab, today)
  tab.click("Turn over")
  expect tab.is_visible("Cashing up")
  expect tab.texts(css("#back li"))[0]
    == "Shelter from wind. Shed ¼d by swinging past 57°. Ease off between leans."
}
