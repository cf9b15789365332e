import test_tabs { BrowserTab, css, open_blank_tab, role, wait }
import ./player {
  answer, balance_of, counter_of, drawer_of, let_her_give_up, open_day, open_shop, resume, send,
  steer_home, text_of,
}
import ./rules/sample_days { after_asking, after_begging, after_sending, farthingless }

with test_tabs

test "a day that's set aside stays so across a reload" {
  tab = open_shop()
  resume(tab, after_sending(farthingless))
  tab.click("Muslin Queen")
  tab.reload()
  expect text_of(tab, "#front h2") == "‘Muslin Queen’" and tab.count(css("#queue")) == 0
  tab.click("Back to the day")
  expect counter_of(tab) == "61.95 sec | Lady Thrupp"
}

test "a reload empties the cup, and costs nothing until the cup has been launched" {
  tab = open_day()
  tab.click("Make up in silver")
  tab.reload()
  expect counter_of(tab) == "0.00 sec | Mrs Pym" and drawer_of(tab) == "4 10 42 4 4 3"
  send(tab, "silver")
  tab.reload()
  expect counter_of(tab) == "48.00 sec | Miss Lavender" and drawer_of(tab) == "4 10 42 4 4 3"
}

test "a day keeps its pardon when it's set aside, and when it's reloaded in mid-flight" {
  day = after_begging(3)
  tab = open_shop()
  resume(tab, day)
  tab.click("Muslin Queen")
  tab.reload()
  tab.click("Back to the day")
  expect counter_of(tab) == "55.63 sec | Lady Thrupp"
  send(tab, "silver")
  tab.reload()
  expect counter_of(tab) == "103.63 sec | Widow Finch"
}

test "a day goes on while the storage is full, and is kept once there's room" {
  tab = open_day()
  for is_full in [true, false] {
    tab.set_storage_full(is_full)
    send(tab, "silver")
    tab.press("escape")
    if is_full { expect tab.screen().contains("couldn't be saved") }
  }

  tab.reload()
  expect counter_of(tab) == "106.00 sec | Nanny Oakes"
}

test "a day that can't be read is left out, and the page says so until another is opened" {
  set_time_limit(3m)
  whole = json.encode(Kept.of(after_sending(farthingless), true))
  damaged = each(
    copy whole[..200],
    "\{}",
    whole.replace("farthing", "groat"),
    whole.replace("farthing", "penny"),
    whole.replace("1486", "-1486"),
  )
  tab = open_shop()
  tab.store(:tab, "day", damaged, is_heard: false)
  tab.reload()
  expect tab.texts(role(:alert)) == ["This tab’s day couldn’t be read, and has been left out."]
  tab.click("Silver Bells")
  expect tab.stored(:tab, "day") == damaged
  tab.click("Open for the day")
  expect counter_of(tab) == "0.00 sec | Mrs Pym" and tab.texts(role(:alert)) == []
}

test "a day whose pardon couldn't have been begged is left out" {
  day = after_begging(3)
  tab = open_shop()
  too_soon = Kept { ..Kept.of(day, true), visits: day.visits[..1] }
  tab.store(:tab, "day", json.encode(too_soon), is_heard: false)
  tab.reload()
  expect tab.texts(role(:alert)) == ["This tab’s day couldn’t be read, and has been left out."]
}

// Players' browsers hold these very texts, so don't change them to get a pass.
const fumble = `{"packet":"ribbon","fetched":[],"coins":["shilling","sixpence"],"spilled":[],`
  + `"leans":[],"ticks":4800,"outcome":"abandoned"}`

const recalled = `{"packet":"ribbon","fetched":[],"coins":["shilling","sixpence"],"spilled":[],"leans":[],"ticks":0}`

test "a day, its mark and its relay are read and saved in the form that they've always had" {
  pardoned = `{"visits":[],"is_open":true,"pardoned":` + fumble + `}`
  tab = open_shop()
  tab.store(:tab, "mark", `{"tab":"a","saves":6,"has_left":true}`, is_heard: false)
  tab.store(:local, "latest days", json.fill(`[{"tab":"a","number":7,"day":?}]`, pardoned))
  expect counter_of(tab) == "5.00 sec | Mrs Pym" and tab.stored(:tab, "day") == pardoned

  send(tab, "silver")
  flying = `{"visits":[` + recalled + `],"is_open":true,"pardoned":` + fumble + `}`
  expect tab.stored(:tab, "day") == flying
  expect tab.stored(:tab, "mark") == `{"tab":"a","saves":8,"has_left":false}`
  expect tab.stored(:local, "latest days") == json.fill(`[{"tab":"a","number":8,"day":?}]`, flying)
}

fn day_of(tab: BrowserTab) -> Text { text_of(tab, "#clock b, #pardon, .patience b") }

// A page test can't visit another site, so from here on they leave for the game under another
// address. The browser keeps the page that was left, as it would then. test/back.mjs goes to
// another site.
test "Back and Forward find the customers who were served since, and the pardon used" {
  set_time_limit(10m)
  visits = after_asking(3).visits
  tab = open_shop()
  resume(tab, after_asking(1))
  expect counter_of(tab) == "11.84 sec | Miss Lavender"
  tab.visit("/?again")
  tab.click("Ask Miss Tippet")
  let_her_give_up(tab)
  answer(tab, "Beg her pardon")
  expect counter_of(tab) == "16.84 sec | Miss Lavender"
  for visit in visits[1..] {
    tab.click("Ask Miss Tippet")
    steer_home(tab, visit.packet, visit.coins)
    tab.press("escape")
  }

  for way in ["back", "forward", "back", "reload"] {
    match way {
      "back" => tab.back()
      "forward" => tab.forward()
      else => tab.reload()
    }

    expect day_of(tab) == "53.88 sec | Pardon used | Lady Thrupp"
  }

  tab.click("Ask Miss Tippet")
  let_her_give_up(tab)
  expect text_of(tab, "#receipt button") == "Next customer"
}

test "a day's cup that was flying as the page was left has been called back" {
  set_time_limit(3m)
  tab = open_day()
  send(tab, "coppers")
  wait(1s)
  tab.visit("/?elsewhere")
  tab.back()
  expect day_of(tab) == "48.00 sec | Pardon to be had | Miss Lavender"
  expect balance_of(tab).contains("In the till 10s | In the cup 0d")
}

// These take a tab's day on from Widow Finch at the counter, in each way that changes what's kept.
fn trade(tab: BrowserTab, how: Str) {
  match how {
    "count" => tab.click("Make up in silver")
    "fly" => send(tab, "silver")
    "call back" => {
      send(tab, "silver")
      tab.press("escape")
    }
    "set aside" => tab.click("Silver Bells")
    else => for label in ["Start a fresh day", "Discard this day"] { tab.click(label) }
  }
}

fn all_but_the_address(tab: BrowserTab) -> Text { tab.screen().lines()[1..].join("\n") }

test "whatever a tab's two pages did to its day, Back shows just what a reload does" {
  set_time_limit(10m)
  tab = open_shop()
  resume(tab, after_asking(4))
  first = each("count", "fly", "set aside")
  trade(tab, first)
  tab.visit("/?again")
  if first == "set aside" { tab.click("Back to the day") }
  trade(tab, each("count", "fly", "call back", "set aside", "start afresh"))
  tab.back()
  found = all_but_the_address(tab)
  tab.reload()
  expect found == all_but_the_address(tab)
}

test "a single order's flight goes on after Back, and the day that's set aside is the latest" {
  set_time_limit(3m)
  tab = open_shop()
  send(tab, "silver")
  tab.visit("/?again")
  tab.click("Open for the day")
  trade(tab, "call back")
  tab.click("Early Ribbon")
  tab.back()
  expect tab.is_visible("Call back")
  tab.click("Back to the day")
  expect counter_of(tab) == "48.00 sec | Miss Lavender"
}

test "a copy of a tab has its own day, whichever of them goes on and whichever is away" {
  set_time_limit(3m)
  original = open_day()
  trade(original, "call back")
  twin = open_blank_tab()
  for key in original.stored_keys(:tab) { twin.store(:tab, key, original.stored(:tab, key)) }
  twin.visit("/")
  twin.set_frame_rate(10)
  (busy, idle) = each((original, twin), (twin, original))
  idle.visit("/?elsewhere")
  trade(busy, "call back")
  idle.back()
  for _ in 0..2 {
    expect counter_of(busy) == "106.00 sec | Nanny Oakes"
    expect counter_of(idle) == "48.00 sec | Miss Lavender"
    for tab in [busy, idle] { tab.reload() }
  }
}

test "Back finds the day as it was last kept, and not what a page couldn't save" {
  set_time_limit(3m)
  tab = open_day()
  tab.set_storage_full(true)
  for _ in 0..2 { trade(tab, "call back") }
  tab.visit("/?again")
  tab.set_storage_full(false)
  trade(tab, "call back")
  tab.back()
  for _ in 0..2 {
    expect counter_of(tab) == "48.00 sec | Miss Lavender"
    wait(1m)
    tab.reload()
  }
}

test "tabs that trade side by side each find their own day, even from an old copy of their storage" {
  set_time_limit(3m)
  tabs = [open_day(), open_day()]
  copies = tabs.map(tab => tab.stored_keys(:tab).map(key => (copy key, tab.stored(:tab, key))))
  for tab in tabs { send(tab, "silver") }
  for tab in tabs { tab.press("escape") }
  trade(tabs[0], "call back")
  for index, tab in tabs {
    for (key, text) in copies[index] { tab.store(:tab, key, text, is_heard: false) }
    tab.reload()
  }

  expect tabs.map(tab => counter_of(tab))
    == ["106.00 sec | Nanny Oakes", "48.00 sec | Miss Lavender"]
}

test "a single order's flight is gone after Back, if the tab has opened its day meanwhile" {
  set_time_limit(3m)
  tab = open_shop()
  tab.click("Silver Bells")
  send(tab, "silver")
  wait(1s)
  tab.visit("/?again")
  tab.click("Open for the day")
  tab.back()
  expect counter_of(tab) == "0.00 sec | Mrs Pym" and not tab.is_visible("Call back")
  expect text_of(tab, "#tally") == "Count 1s 6d into the cup"
  tab.click("Silver Bells")
  expect text_of(tab, "#tries p").starts_with("None yet.")
}

test "a copy of a tab that opens after its original has gone on starts from the day it was given" {
  original = open_day()
  twin = open_blank_tab()
  for key in original.stored_keys(:tab) { twin.store(:tab, key, original.stored(:tab, key)) }
  trade(original, "call back")
  twin.visit("/")
  expect counter_of(twin) == "0.00 sec | Mrs Pym"
}
