import test_tabs { BrowserTab, css, role, wait }
import ../player {
  answer, count_in, counter_of, drawer_of, finish, open_shop, resume, send, shrink, steer_home,
  text_of,
}
import ../rules/day { Day, Visit }
import ../rules/sample_days {
  after_asking, after_begging, after_sending, after_spilling_the_farthing, day_with, thrifty,
}

with test_tabs

fn rows_of(tab: BrowserTab) -> List<Text> { tab.texts(css("#ledger tbody tr")) }

test "the ledger follows the sixth receipt, and outlasts a reload" {
  set_time_limit(3m)
  day = after_asking(6)
  tab = open_shop()
  resume(tab, after_asking(5))
  expect text_of(tab, "#safe span").contains("fetched 1 sixpence, 1 threepence, 1 farthing from")
  tab.click("Ask Miss Tippet")
  steer_home(tab, :remnant, day.visits[5].coins)
  expect tab.count(css("#ledger")) == 0
  answer(tab, "Cash up")
  for _ in 0..2 {
    expect text_of(tab, "#ledger tbody td:last-child")
      == "11.84 sec | 25.03 sec | 12.01 sec | 20.73 sec | 25.59 sec | 28.65 sec"
    expect rows_of(tab)[0] == "Mrs Pym 3 sixpences Delivered 11.84 sec"
    expect text_of(tab, "#trips li")
      == "The Mayoress: 1 sixpence, 1 threepence, 1 farthing 10.00 sec"
    expect text_of(tab, "#day-time, #ledger .rosette") == "Second prize | The day took 133.85 sec."
    expect text_of(tab, "#ledger dl div")
      == "Float 10s | From the safe 9¼d | In all 10s 9¼d | In the till 1s 2d | In the cup 0d"
        + " | With customers 9s 7¼d | Spilled 0d | In all 10s 9¼d"
    tab.press("up")
    tab.reload()
  }
}

// A day with every ending. The Mayoress is still to be served.
fn bad_day() -> Day {
  var visits = copy after_sending(thrifty[..5]).visits
  visits[1] = Visit { ..visits[1], outcome: :short, spilled: [:halfpenny, :halfpenny] }
  visits[2] = Visit { ..visits[2], outcome: :late, ticks: 2000 }
  visits[3] = Visit { ..visits[3], outcome: :abandoned, spilled: [:farthing] }
  day_with(visits)
}

test "the ledger gives every ending and what it cost, and a bad day wins nothing" {
  tab = open_shop()
  resume(tab, bad_day())
  send(tab, "silver")
  tab.press("escape")
  expect rows_of(tab) == [
    "Mrs Pym 1 shilling, 1 threepence, 3 pennies Delivered 13.58 sec",
    "Miss Lavender 12 pennies, 7 halfpennies (1d spilled) Short 58.00 sec",
    "Nanny Oakes 2 sixpences, 2 threepences, 1 penny Late 20.00 sec",
    "Lady Thrupp 1 shilling, 12 pennies, 1 farthing (¼d spilled) Gave up 48.00 sec",
    "Widow Finch 1 sixpence, 1 threepence, 1 penny, 1 halfpenny, 1 farthing Delivered 21.21 sec",
    "The Mayoress 2 shillings, 3 pennies, 1 halfpenny, 1 farthing Called back 70.00 sec",
  ]
  expect text_of(tab, "#day-time, .terms, #trips li")
    == "The day took 230.79 sec. | No prize: that takes all six delivered. | Nobody went to the safe."
  expect tab.count(css(".rosette")) == 0
  expect text_of(tab, "#ledger dl:last-child dd") == "4s 8½d | 0d | 5s 2¼d | 1¼d | 10s"
}

test "the ledger says whose pardon was begged, and its times add up to the day's" {
  day = after_begging(6)
  tab = open_shop()
  resume(tab, after_sending(thrifty))
  expect text_of(tab, "#day-time, #begged li") == "The day took 121.74 sec."

  resume(tab, day)
  expect text_of(tab, "#ledger tbody td:last-child")
    == "13.58 sec | 25.04 sec | 12.01 sec | 20.73 sec | 21.21 sec | 29.17 sec"
  expect rows_of(tab)[3] == "Lady Thrupp 1 shilling, 12 pennies, 1 farthing Delivered 20.73 sec"
  expect text_of(tab, "#trips li, #begged li") == "Nobody went to the safe. | Lady Thrupp 5.00 sec"
  expect text_of(tab, "#day-time, #ledger .rosette") == "Second prize | The day took 126.74 sec."
  expect text_of(tab, "#ledger dl:last-child dd") == "4¾d | 0d | 9s 7¼d | 0d | 10s"
}

test "the ledger keeps a pardoned flight's spills and its trip to the safe" {
  var day = after_spilling_the_farthing()
  expect day.beg_pardon()
  while day.turn() is some(turn) { sample_days.serve(edit day, turn.choice.coins) }
  tab = open_shop()
  resume(tab, day)
  expect tab.texts(css("#trips li"))[..2] == List.filled(2, "Lady Thrupp: 1 farthing 10.00 sec")
  expect text_of(tab, "#begged li") == "Lady Thrupp (¼d spilled) 5.00 sec"
  expect text_of(tab, "#ledger dl div").contains("| Spilled ¼d |")
  for (width, height) in [(1366, 768), (390, 800), (320, 600)] {
    tab.resize(width, height)
    expect not tab.overflows_horizontally(css("html, #ledger, #ledger div, #ledger td"))
  }
}

test "the sixth receipt offers the pardon beside cashing up, and her second flight ends the day" {
  set_time_limit(10m)
  tab = open_shop()
  resume(tab, after_sending(thrifty[..5]))
  count_in(tab, thrifty[5].coins())
  tab.click("Let fly")
  shrink(tab)
  wait(5s)
  expect finish(tab) == "Too late" and text_of(tab, "#receipt button") == "Beg her pardon | Cash up"
  tab.resize(726, 620)
  answer(tab, "Beg her pardon")
  expect counter_of(tab) == "97.57 sec | The Mayoress"

  count_in(tab, thrifty[5].coins())
  if each(true, false) {
    steer_home(tab, :remnant, thrifty[5].coins())
    expect text_of(tab, "#receipt button") == "Cash up"
    answer(tab, "Cash up")
    expect text_of(tab, "#day-time, #ledger .rosette") == "Second prize | The day took 126.74 sec."
  } else {
    tab.click("Let fly")
    tab.click("Call back")
    expect text_of(tab, "#day-time, .rosette") == "The day took 167.57 sec."
  }

  expect text_of(tab, "#begged li") == "The Mayoress 5.00 sec"
}

test "a finished day is left for another without a question" {
  tab = open_shop()
  resume(tab, after_sending(thrifty))
  tab.click("Start a fresh day")
  expect tab.count(role(:dialog)) == 0
  expect counter_of(tab) == "0.00 sec | Mrs Pym" and drawer_of(tab) == "4 10 42 4 4 3"
}

test "the ledger can be read without scrolling sideways" {
  set_time_limit(3m)
  tab = open_shop()
  resume(tab, after_asking(6))
  for (width, height) in [
    (1366, 768), (1051, 768), (701, 800), (600, 800), (390, 800), (320, 600),
  ] {
    tab.resize(width, height)
    expect not tab.overflows_horizontally(css("html, #ledger, #ledger div, #ledger td"))
  }
}

test "the ledger lies beside Grand Remnant, and choosing that packet still sets the day aside" {
  tab = open_shop()
  tab.click("Silver Bells")
  resume(tab, after_asking(6))
  expect text_of(tab, "#day-time, #front h2") == "The day took 133.85 sec. | ‘Grand Remnant’"
  ledger = text_of(tab, "#ledger")
  tab.click("Grand Remnant")
  expect tab.count(css("#ledger")) == 0 and drawer_of(tab) == "3 4 20 3 2 2"
  expect text_of(tab, "#tally") == "Count 2s 3¾d into the cup"
  tab.click("Back to the day")
  expect text_of(tab, "#ledger") == ledger
}
