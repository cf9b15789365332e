import ./sample_days { after_asking, after_begging, after_sending, farthingless, thrifty }

test "a day is compared with the best up to the same customer, with each one's trips" {
  (quick, asked) = (after_sending(thrifty), after_asking(6))
  expect [1, 5, 6].map(customers => lag(after_asking(customers), quick)) == [-174, 263, 1211]
  expect lag(after_sending(thrifty[..5]), asked) == -263 and lag(quick, asked) == -1211
}

test "a pardon's 5 seconds count with its own customer, in either day" {
  (begged, quick) = (after_begging(6), after_sending(thrifty))
  expect [3, 4, 6].map(customers => lag(after_sending(thrifty[..customers]), begged))
    == [0, -500, -500]
  expect lag(after_begging(4), quick) == 500 and lag(after_begging(4), begged) == 0
}

fn saved(time: Int, day: Day) -> Win { json.decode<Win>(json.encode(Win.of(day, time))) }

test "a day with a pardon can be the best, with its 5 seconds" {
  var wins = Map<Text, Win>()
  wins["a"] = saved(1, after_asking(6))
  wins["b"] = saved(2, after_begging(6))
  expect among(wins) == after_begging(6) and among(wins)?.time() == 12674
  wins["c"] = saved(3, after_sending(thrifty))
  expect among(wins)?.time() == 12174
}

// The build before pardons wrote this, so don't write it again.
const golden_win: Str = embed "golden/win.json"

test "a day that was saved before there were pardons has the same times, and is saved the same" {
  day = json.decode<Win>(golden_win).day() else panic("it can't be read")
  expect [1, 5, 6].map(customers => day.time_after(customers)) == [1184, 9520, 13385]
  expect day.time() == 13385 and day.prize() == :second and day.pardoned is none
  expect json.encode(saved(1, day)) == golden_win.replace("\n", "")
}

expect among(Map()) is none

test "a day that won nothing isn't the best, however quick" {
  slow = after_asking(6)
  var late = copy after_sending(thrifty).visits
  late[2] = Visit { ..late[2], outcome: :late, ticks: 1901 }
  for visits in [late, after_sending(farthingless).visits, []] {
    wins = [("a", Win { time: 1, visits }), ("b", Win { time: 2, visits: slow.visits })]
    expect among(Map.of(wins, it => it)) == slow
  }
}

// The thrifty day, if Mrs Pym's flight had taken this much longer and Nanny Oakes's that much.
fn delayed(visits: [Visit], first: Int, third: Int) -> List<Visit> {
  var slower: List<Visit> = visits
  slower[0].ticks += first
  slower[2].ticks += third
  slower
}

test "the quickest is the best and the older wins a tie, in whatever order they're read" (
  flown: List<(Bool, Bool, u8)>,
) {
  visits = after_sending(thrifty).visits
  var wins = List<(Text, Win)>()
  for key, (first, third, time) in flown {
    delays = [first, third].map(it => if it { 1 } else { 0 })
    wins.push(
      (key.zero_pad(4), Win { time: time % 4, visits: delayed(visits, delays[0], delays[1]) })
    )
  }

  expected = wins.sorted_by(it => (it.1.visits.sum(visit => visit.ticks), it.1.time)).first()
  expect among(Map.of(wins, it => it))?.visits == expected?.1.visits
  expect among(Map.of(wins.reversed(), it => it))?.visits == expected?.1.visits
}
