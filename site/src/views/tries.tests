import json
import test_tabs { BrowserTab, css, wait }
import ../player { answer, finish, open_shop, send, spill_a_penny, swing_wildly, text_of }
import ../rules/daybook { Line, Try }

with test_tabs

const one_penny = "On the floor for good: 1d (1 penny)."
const two_pennies = "On the floor for good: 2d (2 pennies)."

test "finished tries are listed and outlast a reload, but one that's called back isn't kept" {
  set_time_limit(3m)
  tab = open_shop()
  tab.key_down("left")
  var times = List<Text>()
  for metal in ["silver", "coppers"] {
    send(tab, metal)
    expect finish(tab) == "Delivered"
    times.push(text_of(tab, "#receipt dl div:last-child dd"))
  }

  answer(tab, "Fly again")
  wait(1s)
  tab.press("escape")
  tab.reload()
  expect text_of(tab, "#tries tbody tr")
    == "2 18 pennies {times[1]} delivered | 1 1 shilling, 1 sixpence {times[0]} best"
  expect text_of(tab, "#floor") == "Nothing is on the floor."
}

test "spilled coins stay on the floor even if the page is reloaded in mid-flight" {
  set_time_limit(3m)
  tab = open_shop()
  send(tab, "coppers")
  swing_wildly(tab)
  wait(3s)
  tab.reload()
  expect text_of(tab, "#floor") == "On the floor for good: 3d (3 pennies)."

  // The till is made up again, so the order can still be filled in pennies.
  tab.click("Make up in coppers")
  expect text_of(tab, ".put-back b") == "0 | 0 | 18 | 0 | 0 | 0"
}

test "a coin that's still falling stays on the floor when the cup is called back" {
  set_time_limit(3m)
  tab = open_shop()
  spill_a_penny([tab])
  each(tab.press("escape"), tab.click("Call back"))
  wait(2s)
  expect tab.is_enabled("Let fly") and text_of(tab, "#floor") == one_penny
  tab.click("Empty the cup")
  tab.reload()
  expect text_of(tab, "#floor") == one_penny
}

test "changing packet in mid-flight leaves a spill on the floor of its own order" {
  set_time_limit(3m)
  tab = open_shop()
  spill_a_penny([tab])
  tab.click("Silver Bells")
  wait(2s)
  expect text_of(tab, "#floor") == "Nothing is on the floor."
  spill_a_penny([tab])
  expect text_of(tab, "#floor") == two_pennies
  tab.click("Early Ribbon")
  expect text_of(tab, "#floor") == one_penny
}

test "a second try adds its spills to the first's, and its receipt counts only its own" {
  set_time_limit(3m)
  tab = open_shop()
  for total in ["3d (3 pennies)", "6d (6 pennies)"] {
    send(tab, "coppers")
    swing_wildly(tab)
    expect finish(tab) == "Short change"
    tab.key_up("left")
    expect text_of(tab, "#receipt dl div").starts_with("In the cup 1s 3d | On the floor 3d |")
    expect text_of(tab, "#floor") == "On the floor for good: {total}."
  }
}

test "two tabs that spill at once keep each other's coins" {
  set_time_limit(3m)
  tabs = [open_shop(), open_shop()]
  spill_a_penny(tabs)
  for tab in tabs { expect text_of(tab, "#floor") == two_pennies }
}

test "a coin that's spilled while the storage is full is saved with the next" {
  set_time_limit(3m)
  tab = open_shop()
  for is_full in [true, false] {
    tab.set_storage_full(is_full)
    spill_a_penny([tab])
    tab.press("escape")
  }

  tab.reload()
  expect text_of(tab, "#floor") == two_pennies
}

// Finishes a try at Early Ribbon that spills three pennies.
fn fly_short(tab: BrowserTab) {
  send(tab, "coppers")
  swing_wildly(tab)
  expect finish(tab) == "Short change"
  tab.key_up("left")
}

test "a try that couldn't be saved outlasts another tab's save, and is saved with the next" {
  set_time_limit(3m)
  (first, second) = (open_shop(), open_shop())
  first.set_storage_full(true)
  fly_short(first)
  first.set_storage_full(false)
  fly_short(second)
  expect text_of(first, "#tries tbody b, #floor")
    == "2 | 1 | On the floor for good: 6d (6 pennies)."
  fly_short(first)
  for tab in [first, second] {
    tab.reload()
    expect text_of(tab, "#tries tbody b, #floor")
      == "3 | 2 | 1 | On the floor for good: 9d (9 pennies)."
  }
}

fn pennies_on_floor(tab: BrowserTab) -> Int? {
  account = text_of(tab, "#floor")
  if account == "Nothing is on the floor." { return 0 }
  (try account.cut('(').1).cut(' ').0.to_int()
}

test "whichever saves fail, a tab shows its own coins and all that are saved, and none twice" {
  set_time_limit(3m)
  tabs = [open_shop(), open_shop()]
  var spilled = [0, 0], saved = [0, 0]
  for turn, is_full in [each(false, true), each(false, true), false, false] {
    spiller = turn % 2
    for tab in tabs { tab.set_storage_full(is_full) }
    spill_a_penny([tabs[spiller]])
    tabs[spiller].press("escape")
    spilled[spiller] += 1
    if not is_full { saved[spiller] = spilled[spiller] }
    for own, tab in tabs {
      expect pennies_on_floor(tab) is some(shown)
        and spilled[own] + saved[1 - own] <= shown <= spilled.sum()
    }
  }

  for tab in tabs {
    tab.reload()
    expect pennies_on_floor(tab) == 4
  }
}

test "two tabs that fly at once keep each other's tries" {
  set_time_limit(3m)
  tabs = [open_shop(), open_shop()]
  for tab in tabs {
    send(tab, "silver")
    tab.key_down("left")
    wait(500ms)
  }

  for tab in tabs { expect finish(tab) == "Delivered" }
  for tab in tabs { expect text_of(tab, "#tries tbody b") == "2 | 1" }
}

// A test can't kill the browser. That can undo what's lately been saved in the :local area.
fn restart_after_crash(tab: BrowserTab) {
  for key in tab.stored_keys(:local) { tab.store(:local, key, none, is_heard: false) }
  tab.reload()
}

test "a try and its spills outlast a browser that's killed" {
  set_time_limit(3m)
  tab = open_shop()
  send(tab, "coppers")
  swing_wildly(tab)
  expect finish(tab) == "Short change"
  restart_after_crash(tab)
  expect text_of(tab, "#tries tbody b") == "1"
  expect text_of(tab, "#floor") == "On the floor for good: 3d (3 pennies)."
}

test "what an earlier build saved is carried over once, for every order" {
  set_time_limit(3m)
  tab = open_shop()
  ribbon = saved_page([saved_try(7, ["shilling", "sixpence"], 1500)], [saved_penny])
  bells = saved_page([saved_try(7, ["shilling", "sixpence", "penny"], 1500)], [saved_penny])
  tab.store(:local, "daybook", saved_daybook(ribbon, bells))
  tab.reload()
  spill_a_penny([tab])
  each(tab.reload(), restart_after_crash(tab))
  expect text_of(tab, "#tries tbody b, #floor") == "7 | {two_pennies}"
  tab.click("Silver Bells Second prize")
  expect text_of(tab, "#tries tbody b, #floor") == "7 | {one_penny}"
}

test "two tabs that find an earlier build's save together carry it over whole, and once" {
  set_time_limit(3m)
  tries = [(2, 1300), (6, 1500), (7, 1400), (9, 1700), (10, 1600)].map(((number, ticks)) => {
    saved_try(number, ["shilling", "sixpence"], ticks)
  })

  floor = [5, 6, 7, 5, 6, 7].map(it => json.fill(`{"coin":"penny","depth":?,"across":2}`, it))

  // Both tabs hear of the save at once.
  tabs = [open_shop(), open_shop()]
  tabs[0].store(:unsent, "daybook", saved_daybook(saved_page(tries, floor), `{}`))
  for tab in tabs {
    tab.reload()
    expect text_of(tab, "#tries tbody b") == "10 | 9 | 7 | 6 | 2"
    expect tab.texts(css("#tries tbody td:last-child")).map(it => it.first_bytes(5)).join(" ")
      == "16.00 17.00 14.00 15.00 13.00"
    expect text_of(tab, "#floor") == "On the floor for good: 6d (6 pennies)."
    expect not tells_of_damage(tab)
  }
}

const saved_penny = `{"coin":"penny","depth":5,"across":2}`
const saved_groat = `{"coin":"groat","depth":6,"across":2}`

fn saved_try(number: Int, coins: [Text], ticks: Int) -> Text {
  json.fill(
    `{"number":?,"coins":?,"leans":[],"ticks":?,"outcome":"delivered"}`,
    number,
    coins,
    ticks,
  )
}

fn saved_page(tries: [Text], floor: [Text]) -> Text {
  `{"tries":[` + tries.join(",") + `],"floor":[` + floor.join(",") + `]}`
}

fn saved_daybook(ribbon: Str, bells: Str) -> Text {
  `{"pages":{"ribbon":` + ribbon + `,"bells":` + bells + `}}`
}

fn tells_of_damage(tab: BrowserTab) -> Bool { tab.screen().contains("couldn’t be read") }

test "a coin with no such name and a try with no such time cost only themselves" {
  tab = open_shop()
  expect not tells_of_damage(tab)
  ribbon = saved_page([saved_try(1, ["penny"], -5)], [saved_penny])
  tab.store(:unsent, "daybook", saved_daybook(ribbon, saved_page([], [saved_penny, saved_groat])))
  tab.reload()
  expect text_of(tab, "#floor") == one_penny and tells_of_damage(tab)
  expect tab.count(css("#tries tbody tr, .rosette")) == 0
  tab.click("Silver Bells")
  expect text_of(tab, "#floor") == one_penny
}

test "whatever is wrong with an earlier build's entry, the rest shows and nothing is destroyed" {
  set_time_limit(3m)
  silver: List<Text> = ["shilling", "sixpence"]
  (bad_try, bad_spill): (Text?, Text?) = each(
    (none, saved_groat),
    (none, `{"coin":"penny"}`),
    (none, `{"coin":{"name":"penny"},"depth":5,"across":2}`),
    (none, `{"coin":"penny,"depth":5,`),
    ("null", "7"),
    (saved_try(2, ["groat"], 1300), none),
    (saved_try(2, ["penny"], 1300), none),
    (saved_try(2, ["sixpence", "sixpence", "sixpence"], 1300), none),
    (saved_try(2, silver, 0), none),
  )
  tries = [some(saved_try(1, silver, 1500)), bad_try, saved_try(3, silver, 1600)]
  floor: List<Text?> = [saved_penny, bad_spill, saved_penny]
  ribbon = saved_page(tries.filter_map(it => it), floor.filter_map(it => it))
  save = saved_daybook(ribbon, saved_page([], [saved_penny]))
  area = each(test_tabs.TabStorageArea.local, :unsent)

  tab = open_shop()
  tab.store(area, "daybook", save)
  tab.reload()
  expect text_of(tab, "#tries tbody b, #floor") == "3 | 1 | {two_pennies}" and tells_of_damage(tab)
  tab.click("Silver Bells")
  expect text_of(tab, "#floor") == one_penny and tab.stored(area, "daybook") == save
}

test "whatever is wrong with a line, the rest shows and a save doesn't destroy it" {
  set_time_limit(3m)
  note = each(
    `{"spilled":` + saved_groat,
    `{"spilled":{"coin":"pen`,
    `{"tried":` + saved_try(2, ["penny"], 1300),
    `{"tried":` + saved_try(2, ["shilling", "sixpence"], 0),
  )
  line = `{"packet":"ribbon","time":1,"note":` + note + `}}`
  tab = open_shop()
  save_tries(tab, [1])
  expect not tells_of_damage(tab)
  tab.store_file("lines/bad", line.bytes)
  spill_a_penny([tab])
  tab.reload()
  expect text_of(tab, "#tries tbody b, #floor") == "1 | {one_penny}" and tells_of_damage(tab)
  expect tab.stored_file("lines/bad")?.text() == line
}

test "a save that an earlier build set aside as unreadable comes back beside its new one" {
  tab = open_shop()
  area = each(test_tabs.TabStorageArea.local, :unsent)
  silver: List<Text> = ["shilling", "sixpence"]
  before = saved_page([saved_try(1, silver, 1300)], [saved_penny, saved_groat])
  since = saved_page([saved_try(1, silver, 1500)], [`{"coin":"penny","depth":9,"across":1}`])
  tab.store(area, "daybook.unread", saved_daybook(before, `{}`))
  tab.store(area, "daybook", saved_daybook(since, `{}`))
  tab.reload()
  expect text_of(tab, "#tries tbody b, #floor") == "2 | 1 | {two_pennies}"
}

// Saves tries at Early Ribbon under these numbers, in place of those that it saved before.
fn save_tries(tab: BrowserTab, numbers: [Int]) {
  for index, number in numbers {
    tried = Try {
      number,
      coins: [:shilling, :sixpence],
      leans: [],
      ticks: 1500,
      outcome: :delivered,
    }

    line = Line { packet: :ribbon, time: index, note: :tried(tried) }
    tab.store_file("lines/{index}", json.encode(line).bytes)
  }

  expect tab.texts(css("#tries tbody b")) == numbers.reversed().map(it => "{it}")
}

fn count_ghost_colors(tab: BrowserTab) -> Int {
  numbers = tab.texts(css("#tries tbody b"))
  Set.of(numbers.map(it => tab.attribute(css("#tries tbody b", text: it), "style"))).size
}

test "a best first try doesn't share its color with the seventh" {
  tab = open_shop()
  save_tries(tab, [1, 4, 5, 6, 7])
  expect count_ghost_colors(tab) == 5
}

test "the five ghosts have five colors, however old the best is" {
  set_time_limit(3m)
  tab = open_shop()
  for best in 1..=6 {
    for next in best + 1..=best + 7 {
      save_tries(tab, [best, next, next + 1, next + 2, next + 3])
      expect count_ghost_colors(tab) == 5
    }
  }
}
