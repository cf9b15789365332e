import json
import test_tabs { BrowserTab, TestColor, css, role, wait }
import ../player {
  answer, count_in, finish, open_day, open_shop, resume, save_win, send, spill_a_penny, steer_home,
  swing_wildly, text_of,
}
import ../rules/best_day { Win }
import ../rules/day { Day }
import ../rules/packets { Packet }
import ../rules/sample_days {
  after_asking, after_begging, after_sending, before_the_last, day_with, thrifty,
}

with test_tabs

fn best_of(tab: BrowserTab) -> Text { text_of(tab, "#best-day span, #best-day b") }

// Plays the last flight of a day on the page.
fn end_day(tab: BrowserTab, day: Day) {
  resume(tab, before_the_last(day))
  count_in(tab, day.visits[5].coins)
  steer_home(tab, :remnant, day.visits[5].coins)
}

test "a whole day on the page wins first prize, and is the best in every tab, even after a kill" {
  set_time_limit(10m)
  tab = open_day()
  var times = List<Text>()
  for index, handful in thrifty {
    count_in(tab, handful.coins())
    steer_home(tab, Packet.all[index], handful.coins())
    times.push(text_of(tab, "#receipt dl div:last-child dd, #standing"))
    answer(tab, if index < 5 { "Next customer" } else { "Cash up" })
  }

  expect times == ["13.58 sec", "25.04 sec", "12.01 sec", "20.73 sec", "21.21 sec", "29.17 sec"]
  expect text_of(tab, "#ledger .words p, #trips li").starts_with(
    "The day took 121.74 sec. | It’s the best day yet. | First prize is for 125.00 sec"
  )
  expect text_of(tab, "#ledger dl:last-child dd") == "4¾d | 0d | 9s 7¼d | 0d | 10s"

  for key in tab.stored_keys(:local) { tab.store(:local, key, none, is_heard: false) }
  tab.reload()
  other = open_shop()
  expect [tab, other].all(it => best_of(it) == "Best day 121.74 sec | First prize")
  for packet in Packet.all {
    other.click(packet.variety)
    expect other.count(css("#tries tbody tr, nav .rosette")) == 0 and other.count(role(:alert)) == 0
  }
}

// Sends a cup that waits at the first fork, and looks for a gold bead at the far end of the map.
fn meets_ghost(tab: BrowserTab) -> Bool {
  send(tab, "coppers")
  wait(14s)
  tab.color_at(css("#beads"), 246.0, 310.0) == TestColor { r: 245, g: 215, b: 110, a: 255 }
}

test "the best day flies as a ghost, and a receipt says how far ahead of it today is" {
  set_time_limit(3m)
  tab = open_day()
  save_win(tab, "a", after_sending(thrifty))
  expect meets_ghost(tab)

  resume(tab, Day())
  tab.click("Ask Miss Tippet")
  steer_home(tab, :ribbon, after_asking(1).visits[0].coins)
  expect text_of(tab, "#standing") == "1.74 sec ahead of the best day."

  tab.click("Early Ribbon")
  expect not meets_ghost(tab)
}

test "a day with a pardon is saved as the best, and its 5 seconds count with Lady Thrupp" {
  set_time_limit(10m)
  tab = open_shop()
  end_day(tab, after_begging(6))
  tab.reload()
  expect [tab, open_shop()].all(it => best_of(it) == "Best day 126.74 sec | Second prize")

  resume(tab, after_sending(thrifty[..2]))
  var standings = List<Text>()
  for index in 2..4 {
    count_in(tab, thrifty[index].coins())
    steer_home(tab, Packet.all[index], thrifty[index].coins())
    standings.push(text_of(tab, "#standing"))
    answer(tab, "Next customer")
  }

  expect standings == ["Level with the best day.", "5.00 sec ahead of the best day."]
  end_day(tab, after_sending(thrifty))
  expect best_of(tab) == "Best day 121.74 sec | First prize"
}

test "the best day's ghost is the second flight, and not the one that was pardoned" {
  set_time_limit(3m)
  tab = open_shop()
  save_win(tab, "a", after_begging(6))
  resume(tab, after_sending(thrifty[..3]))
  send(tab, "coppers")
  for (time, has_arrived) in [(20s, false), (1s, true)] {
    wait(time)
    color = tab.color_at(css("#beads"), 246.0, 310.0)
    expect (color == TestColor { r: 245, g: 215, b: 110, a: 255 }) == has_arrived
  }
}

test "a slower day is told how far behind it is, and the best stays" {
  set_time_limit(3m)
  tab = open_shop()
  save_win(tab, "a", after_sending(thrifty))
  end_day(tab, after_asking(6))
  expect text_of(tab, "#standing") == "12.11 sec behind the best day."
  answer(tab, "Cash up")
  tab.reload()
  expect text_of(tab, "#standing") == "12.11 sec behind the best day."
  expect [tab, open_shop()].all(it => best_of(it) == "Best day 121.74 sec | First prize")
}

test "a new best is compared with the old, and is saved with the next spill if storage was full" {
  set_time_limit(3m)
  tab = open_shop()
  save_win(tab, "a", after_asking(6))
  day = after_sending(thrifty)
  resume(tab, before_the_last(day))
  tab.set_storage_full(true)
  count_in(tab, day.visits[5].coins)
  steer_home(tab, :remnant, day.visits[5].coins)
  expect text_of(tab, "#standing") == "12.11 sec ahead of the best day."
  other = open_shop()
  expect best_of(tab) == "Best day 121.74 sec | First prize"
  expect best_of(other) == "Best day 133.85 sec | Second prize"

  tab.set_storage_full(false)
  tab.click("Dismiss")
  tab.click("Early Ribbon")
  spill_a_penny([tab])
  expect best_of(other) == "Best day 121.74 sec | First prize"
}

test "a day that ties is only level, even if the clock has been put back since the best" {
  set_time_limit(3m)
  day = after_sending(thrifty)
  var twin = copy day.visits
  twin[0].ticks += 1
  twin[2].ticks -= 1
  tab = open_shop()
  save_win(tab, "z", day_with(twin), time: 1 << 50)
  end_day(tab, day)
  answer(tab, "Cash up")
  expect text_of(tab, "#standing") == "Level with the best day."
}

test "a saved day that can't be read is left out and left as it is, and the page says so" {
  set_time_limit(3m)
  whole = json.encode(Win.of(after_sending(thrifty), 0))
  damaged = each(
    copy whole[..500],
    whole.replace("1358", "0"),
    whole.replace("sixpence", "shilling"),
    json.encode(Win.of(Day(), 0)),
  )
  tab = open_shop()
  save_win(tab, "a", after_asking(6))
  expect tab.count(role(:alert)) == 0
  tab.store_file("days/b", damaged.bytes)
  tab.reload()
  expect tab.texts(role(:alert)) == ["A saved day couldn’t be read, and has been left out."]
  expect best_of(tab) == "Best day 133.85 sec | Second prize"
  expect tab.stored_file("days/b")?.text() == damaged
}

test "short change puts a day behind by what it counts for, and not by its flight's time" {
  set_time_limit(3m)
  tab = open_day()
  save_win(tab, "a", after_sending(thrifty))
  send(tab, "coppers")
  swing_wildly(tab)
  expect finish(tab) == "Short change"
  expect text_of(tab, "#standing") == "34.42 sec behind the best day."
}
