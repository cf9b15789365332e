import test_tabs { BrowserTab, css, role }
import ./player {
  count_in, counter_of, drawer_of, finish, open_day, open_shop, resume, send, spill_a_penny,
  text_of,
}
import ./rules/days { after_begging, after_sending, farthingless }

with test_tabs

fn balance_of(tab: BrowserTab) -> Text { text_of(tab, ".balance dl div") }

test "a day waits through a try at a packet and two reloads, and another tab has its own" {
  set_time_limit(3m)
  tab = open_shop()
  resume(tab, after_sending(farthingless))
  count_in(tab, [:shilling])
  expect balance_of(tab).contains("In the till 4s 7¾d | In the cup 1s |")
  tab.click("Silver Bells")
  expect drawer_of(tab) == "0 4 19 3 1 1"
  send(tab, "silver")
  tab.key_down("right")
  expect finish(tab) != "" and tab.count(css("#tries tbody tr")) == 1
  tab.key_up("right")

  other = open_day()
  expect counter_of(other) == "0.00 sec | Mrs Pym" and balance_of(other).contains("till 10s |")
  send(other, "silver")
  other.press("escape")

  tab.click("Back to the day")
  for _ in 0..2 { tab.reload() }
  expect counter_of(tab) == "61.95 sec | Lady Thrupp" and drawer_of(tab) == "1 9 21 4 3 1"
  expect balance_of(tab)
    == "Float 10s | From the safe ¼d | In all 10s ¼d | In the till 5s 7¾d | In the cup 0d"
      + " | With customers 4s 4½d | Spilled 0d | In all 10s ¼d"
  other.reload()
  expect counter_of(other) == "48.00 sec | Miss Lavender"
}

test "a day that's set aside stays so across a reload" {
  tab = open_shop()
  resume(tab, after_sending(farthingless))
  tab.click("Muslin Queen")
  tab.reload()
  expect text_of(tab, "#front h2") == "‘Muslin Queen’" and tab.count(css("#queue")) == 0
  tab.click("Back to the day")
  expect counter_of(tab) == "61.95 sec | Lady Thrupp"
}

test "a reload empties the cup, and costs nothing until the cup has been launched" {
  tab = open_day()
  tab.click("Make up in silver")
  tab.reload()
  expect counter_of(tab) == "0.00 sec | Mrs Pym" and drawer_of(tab) == "4 10 42 4 4 3"
  send(tab, "silver")
  tab.reload()
  expect counter_of(tab) == "48.00 sec | Miss Lavender" and drawer_of(tab) == "4 10 42 4 4 3"
}

test "a fresh day waits for the flight, asks first, and leaves the spills on the floor" {
  set_time_limit(3m)
  tab = open_shop()
  tab.click("Open for the day")
  spill_a_penny(tab)
  expect balance_of(tab)
    .ends_with("till 8s 6d | In the cup 1s 5d | With customers 0d | Spilled 1d | In all 10s")
  tab.press("escape")
  send(tab, "silver")
  expect tab.is_disabled("Start a fresh day")
  tab.press("escape")

  tab.click("Start a fresh day")
  tab.click("Keep trading")
  expect counter_of(tab) == "106.00 sec | Nanny Oakes"
  tab.click("Start a fresh day")
  tab.click("Discard this day")
  for _ in 0..2 {
    expect counter_of(tab) == "0.00 sec | Mrs Pym" and drawer_of(tab) == "4 10 42 4 4 3"
    expect text_of(tab, "#floor") == "On the floor for good: 1d (1 penny)."
    tab.reload()
  }
}

test "a day that can't be read is left out, and the page says so until another is opened" {
  set_time_limit(3m)
  whole = json.encode(Kept.of(after_sending(farthingless), true))
  damaged = each(
    copy whole[..200],
    "\{}",
    whole.replace("farthing", "groat"),
    whole.replace("farthing", "penny"),
    whole.replace("1486", "-1486"),
  )
  tab = open_shop()
  tab.store(:tab, "day", damaged, is_heard: false)
  tab.reload()
  expect tab.texts(role(:alert)) == ["This tab’s day couldn’t be read, and has been left out."]
  tab.click("Silver Bells")
  expect tab.stored(:tab, "day") == damaged
  tab.click("Open for the day")
  expect counter_of(tab) == "0.00 sec | Mrs Pym" and tab.texts(role(:alert)) == []
}

test "a day keeps its pardon when it's set aside, and when it's reloaded in mid-flight" {
  day = after_begging(3)
  tab = open_shop()
  resume(tab, day)
  tab.click("Muslin Queen")
  tab.reload()
  tab.click("Back to the day")
  expect counter_of(tab) == "55.63 sec | Lady Thrupp"
  send(tab, "silver")
  tab.reload()
  expect counter_of(tab) == "103.63 sec | Widow Finch"
}

test "a day whose pardon couldn't have been begged is left out" {
  day = after_begging(3)
  tab = open_shop()
  too_soon = Kept { ..Kept.of(day, true), visits: day.visits[..1] }
  tab.store(:tab, "day", json.encode(too_soon), is_heard: false)
  tab.reload()
  expect tab.texts(role(:alert)) == ["This tab’s day couldn’t be read, and has been left out."]
}

test "a day goes on while the storage is full, and is kept once there's room" {
  tab = open_day()
  for is_full in [true, false] {
    tab.set_storage_full(is_full)
    send(tab, "silver")
    tab.press("escape")
    if is_full { expect tab.screen().contains("couldn't be saved") }
  }

  tab.reload()
  expect counter_of(tab) == "106.00 sec | Nanny Oakes"
}

test "clicking and reloading at random in a day never panics or unbalances it" {
  set_time_limit(5m)
  tab = open_shop()
  resume(tab, after_sending(farthingless[..each(0, 3)]))
  for _ in 0..12 {
    tab.run_random_steps(8)
    totals = tab.texts(css(".balance .total dd"))
    expect totals.first() == totals.last()
  }
}

// Players' browsers hold these very texts, so don't change them to get a pass.
const fumble = `{"packet":"ribbon","fetched":[],"coins":["shilling","sixpence"],"spilled":[],`
  + `"leans":[],"ticks":4800,"outcome":"abandoned"}`

const recalled = `{"packet":"ribbon","fetched":[],"coins":["shilling","sixpence"],"spilled":[],"leans":[],"ticks":0}`

test "a day, its mark and its relay are read and saved in the form that they've always had" {
  pardoned = `{"visits":[],"is_open":true,"pardoned":` + fumble + `}`
  tab = open_shop()
  tab.store(:tab, "mark", `{"tab":"a","saves":6,"has_left":true}`, is_heard: false)
  tab.store(:local, "latest days", json.fill(`[{"tab":"a","number":7,"day":?}]`, pardoned))
  expect counter_of(tab) == "5.00 sec | Mrs Pym" and tab.stored(:tab, "day") == pardoned

  send(tab, "silver")
  flying = `{"visits":[` + recalled + `],"is_open":true,"pardoned":` + fumble + `}`
  expect tab.stored(:tab, "day") == flying
  expect tab.stored(:tab, "mark") == `{"tab":"a","saves":8,"has_left":false}`
  expect tab.stored(:local, "latest days") == json.fill(`[{"tab":"a","number":8,"day":?}]`, flying)
}
