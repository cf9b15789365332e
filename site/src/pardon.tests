import test_tabs { BrowserTab, css, role }
import ./player {
  after_mrs_pym_gives_up, answer, balance_of, count_in, counter_of, drawer_of, let_her_give_up,
  open_day, open_shop, resume, send, spill_the_farthing, steer_home, text_of,
}
import ./rules/money { Coin }
import ./rules/sample_days { after_sending, farthingless, thrifty }

with test_tabs

test "a late receipt offers the pardon, which puts the day back as Lady Thrupp found it" {
  set_time_limit(10m)
  silver: List<Coin> = [:shilling, :shilling, :farthing]
  tab = open_shop()
  resume(tab, after_sending(thrifty[..3]))
  count_in(tab, silver)
  expect text_of(tab, "#pardon") == "Pardon to be had"
  steer_home(tab, :mutton, silver)
  expect text_of(tab, "#receipt h2, #pardon-cost, #receipt button")
    == "Late | A pardon costs 5 seconds. | Beg her pardon | Next customer"
  expect counter_of(tab) == "75.20 sec | Lady Thrupp"

  answer(tab, "Beg her pardon")
  expect counter_of(tab) == "55.63 sec | Lady Thrupp" and drawer_of(tab) == "4 3 26 1 2 2"
  expect text_of(tab, "#pardon, [role=timer], #tally")
    == "Pardon used | 24.00 sec left | Count 2s ¼d into the cup"
  expect balance_of(tab)
    .ends_with("till 5s 7½d | In the cup 0d | With customers 4s 4½d | Spilled 0d | In all 10s")
  expect tab.texts(css("#queue li"))[3] == "Lady Thrupp 2s ¼d" and tab.count(css("#front")) == 1
}

test "a pardon stays used through a reload and a packet, and isn't offered again" {
  set_time_limit(5m)
  tab = after_mrs_pym_gives_up()
  answer(tab, "Beg her pardon")
  for _ in 0..2 {
    expect counter_of(tab) == "5.00 sec | Mrs Pym" and drawer_of(tab) == "4 10 42 4 4 3"
    expect text_of(tab, "#pardon") == "Pardon used"
    tab.reload()
    tab.click("Silver Bells")
    tab.click("Back to the day")
  }

  // Another tab's day has its own.
  other = open_day()
  expect text_of(other, "#pardon") == "Pardon to be had"
  other.close()

  count_in(tab, thrifty[0].coins())
  steer_home(tab, :ribbon, thrifty[0].coins())
  expect counter_of(tab) == "18.58 sec | Mrs Pym"
  answer(tab, "Next customer")
  count_in(tab, thrifty[1].coins())
  let_her_give_up(tab)
  expect counter_of(tab) == "76.58 sec | Miss Lavender"
  expect text_of(tab, "#pardon-cost, #receipt button") == "Next customer"
}

test "a day with nothing but a pardon asks before it's discarded, and the next has its own" {
  set_time_limit(3m)
  tab = after_mrs_pym_gives_up()
  answer(tab, "Beg her pardon")
  tab.click("Start a fresh day")
  tab.click("Discard this day")
  for _ in 0..2 {
    expect counter_of(tab) == "0.00 sec | Mrs Pym" and text_of(tab, "#pardon") == "Pardon to be had"
    tab.reload()
  }
}

test "a pardon that's let pass can be begged of the next customer" {
  set_time_limit(10m)
  tab = after_mrs_pym_gives_up()
  match each("escape", "enter", "reload", "packet") {
    "reload" => tab.reload()
    "packet" => for label in ["Early Ribbon", "Back to the day"] { tab.click(label) }
    key => tab.press(key)
  }

  expect counter_of(tab) == "48.00 sec | Miss Lavender"
  expect text_of(tab, "#pardon, #pardon-cost") == "Pardon to be had"
  count_in(tab, thrifty[1].coins())
  let_her_give_up(tab)
  answer(tab, "Beg her pardon")
  expect counter_of(tab) == "53.00 sec | Miss Lavender"
  expect text_of(tab, "#queue .gone") == "Mrs Pym Gave up"
}

test "a trip to the safe is still told after a pardon, and counts once" {
  set_time_limit(3m)
  tab = open_shop()
  resume(tab, after_sending(farthingless))
  tab.click("Ask Miss Tippet")
  let_her_give_up(tab)
  expect counter_of(tab) == "109.95 sec | Lady Thrupp"
  expect text_of(tab, "#pardon-cost") == "A pardon costs 5 seconds."
  answer(tab, "Beg her pardon")
  for _ in 0..2 {
    expect counter_of(tab) == "66.95 sec | Lady Thrupp" and drawer_of(tab) == "1 9 21 4 3 1"
    expect balance_of(tab)
      .starts_with("Float 10s | From the safe ¼d | In all 10s ¼d | In the till 5s 7¾d |")
    expect text_of(tab, "#safe span")
      == "Miss Tippet fetched 1 farthing from the safe, which added 10.00 sec."
    tab.reload()
  }

  send(tab, "silver")
  tab.press("escape")
  expect counter_of(tab) == "114.95 sec | Widow Finch" and text_of(tab, "#safe span") == ""
}

test "a pardon leaves spills on the floor, and its receipt warns if that calls for the safe" {
  set_time_limit(3m)
  tab = open_shop()
  spill_the_farthing(tab)
  expect text_of(tab, "#receipt dl div").starts_with("In the cup 1s 10d | On the floor 2¼d |")
  expect text_of(tab, "#pardon-cost") == "A pardon costs 5 seconds, plus 10 for a trip to the safe."
  answer(tab, "Beg her pardon")
  for _ in 0..2 {
    expect counter_of(tab) == "76.95 sec | Lady Thrupp" and drawer_of(tab) == "1 5 21 4 3 1"
    expect balance_of(tab)
      == "Float 10s | From the safe ½d | In all 10s ½d | In the till 5s 5¾d | In the cup 0d"
        + " | With customers 4s 4½d | Spilled 2¼d | In all 10s ½d"
    expect text_of(tab, "#floor") == "On the floor for good: 2¼d (4 halfpennies, 1 farthing)."
    expect text_of(tab, "#safe span")
      == "Miss Tippet fetched 1 farthing and then 1 farthing from the safe, which added 20.00 sec."
    tab.reload()
  }
}

test "a single order has no pardon, even while a day that's set aside has just been fumbled" {
  set_time_limit(3m)
  tab = after_mrs_pym_gives_up()
  tab.click("Early Ribbon")
  tab.click("Make up in coppers")
  let_her_give_up(tab)
  expect text_of(tab, "#pardon, #pardon-cost, #receipt button") == "Fly again"
}

test "a pardon that couldn't be saved is undone by a reload, and the fumble is back" {
  set_time_limit(3m)
  tab = after_mrs_pym_gives_up()
  tab.set_storage_full(true)
  answer(tab, "Beg her pardon")
  expect tab.screen().contains("couldn't be saved")
  tab.reload()
  expect counter_of(tab) == "48.00 sec | Miss Lavender"
}

test "the sixth flight finishes a day, so it's left without a question while a pardon is offered" {
  set_time_limit(5m)
  tab = open_shop()
  resume(tab, after_sending(thrifty[..5]))
  expect counter_of(tab) == "92.57 sec | The Mayoress"
  tab.click("Ask Miss Tippet")
  let_her_give_up(tab)
  expect counter_of(tab) == "162.57 sec | The Mayoress" and tab.is_visible("Beg her pardon")
  tab.click("Start a fresh day")
  expect tab.count(role(:dialog)) == 0 and counter_of(tab) == "0.00 sec | Mrs Pym"
  expect text_of(tab, "#pardon") == "Pardon to be had"
}
