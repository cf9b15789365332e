import json
import test_tabs { BrowserTab, css, wait }
import ../player { open_shop, text_of }

with test_tabs

// At the desk, this lies at (420, 234).
const penny = Spill { coin: :penny, depth: 5.0, across: 2.0 }

// Brings Early Ribbon's floor up to these coins, and counts how much of the carpet round the penny
// is covered. The carpet has far less red than any coin.
fn cover_of(floor: [Spill], tab: BrowserTab) -> Int {
  tab.store(:unsent, "daybook", json.fill(`{"pages":{"ribbon":{"floor":?}}}`, floor))
  wait(200ms)
  var covered = 0
  for x in 399..=441 by 3 {
    for y in 219..=240 by 3 {
      if tab.color_at(css("#shop"), F64(x), F64(y)).r > 100 { covered += 1 }
    }
  }

  covered
}

test "two pennies on one spot look like more than one" {
  set_time_limit(3m)
  tab = open_shop()

  // A red mark crosses that part of the carpet.
  bare = cover_of([], tab)
  lone = cover_of([penny], tab) - bare
  expect lone > 0 and cover_of([penny, penny], tab) - bare >= lone * 4 / 3
}

test "coins that lie together grow with their number up to a limit, and the account stays exact" {
  set_time_limit(3m)
  tab = open_shop()
  other = each(penny, Spill { coin: :halfpenny, depth: 4.95, across: 1.99 })
  covers = [1, 2, 3, 6, 12, 3000].map(size => cover_of([penny] + List.filled(size - 1, other), tab))
  expect covers[0] < covers[1] < covers[2] < covers[3] < covers[4] and covers[4] == covers[5]
  expect text_of(tab, "#floor")
    == if other == penny {
      "On the floor for good: 250s (3,000 pennies)."
    } else {
      "On the floor for good: 125s ½d (1 penny, 2,999 halfpennies)."
    }
}
