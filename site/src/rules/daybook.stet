// What's remembered of each order: the tries that race as ghosts, and the coins on the floor.
import json { Json }
import ./cargo { Spill }
import ./course { Side }
import ./flight { Flight, Lean, Outcome }
import ./money { Coin }
import ./order { Order }

const most_tries = 5

// A finished flight. Its coins and leans are enough to fly it again exactly.
pub data Try { number: Int, coins: List<Coin>, leans: List<Lean>, ticks: Int, outcome: Outcome }
pub Try is Json

// It's none if the coins aren't the order's change, as they may not be in a save that was edited.
pub fn Try.replay(self, order: Order) -> Flight? {
  claim terminates
  claim never panics
  claim if result is some(ghost) {
    identical(ghost.order, order) and ghost.cargo.launched == @coins
  }

  var cup = try flight.launch(order, @coins)
  var lean: Side? = none, next = 0
  while cup.outcome() is none {
    decreases 2 * order.patience - cup.ticks

    if @leans.get(next) is some(change) and change.tick <= cup.ticks {
      lean = change.side
      next += 1
    }

    cup.step(lean)
  }

  cup
}

// One order's page of the daybook. The tries are oldest first.
pub type Entries { pub readonly tries: List<Try> = [], pub readonly floor: List<Spill> = [] }
  // No coin leaves the floor, and a player's best time never gets worse.
  claim every method {
    (old @floor).size <= @floor.size and identical(@floor[..(old @floor).size], old @floor)
  }
  claim every method {
    every earlier in old @tries {
      if earlier.outcome == :delivered {
        any kept in @tries { kept.outcome == :delivered and kept.ticks <= earlier.ticks }
      }
    }
  }

pub Entries is Json

pub fn Entries.new() -> Entries { Entries {} }

spec fn is_unbeaten(one: Try, tries: [Try]) -> Bool {
  one.outcome == :delivered
    and every other in tries { other.outcome != :delivered or one.ticks <= other.ticks }
}

// The quickest try that was delivered whole and in time.
pub fn Entries.best(self) -> Try? {
  claim (result is none) == every it in @tries { it.outcome != :delivered }
  claim if result is some(best) { @tries.has(best) and is_unbeaten(best, @tries) }

  @tries.filter(it => it.outcome == :delivered).min_by(it => it.ticks)
}

// Five tries are kept: the best, and the latest others. A tie goes to the older try.
spec fn kept_beside(latest: Try, earlier: [Try]) -> [Try] {
  if earlier.size < 5 { return earlier }
  if is_unbeaten(earlier[0], earlier + [latest]) {
    [earlier[0]] + earlier[2..]
  } else {
    earlier[1..]
  }
}

// Notes a flight that's over. To make room, it forgets the oldest try that isn't the best.
pub fn Entries.add_try(edit self, cup: Flight) {
  claim never panics
  claim identical(@floor, old @floor)
  spec earlier = old @tries
  claim if cup.outcome() is some(ending) {
    @tries.last() is some(latest)
      and (latest.coins, latest.leans) == (cup.cargo.launched, cup.leans)
      and (latest.ticks, latest.outcome) == (cup.ticks, ending)
      and @tries == kept_beside(latest, earlier) + [latest]
  } else {
    @tries == earlier
  }

  outcome = cup.outcome() else return
  number = @tries.last()?.number.checked_add(1) else 1
  @tries.push(Try {
    number,
    coins: cup.cargo.launched,
    leans: cup.leans,
    ticks: cup.ticks,
    outcome,
  })

  if @tries.size > most_tries {
    _ = @tries.remove(if @best() == @tries[0] { 1 } else { 0 })
  }
}

// Nothing else writes to the floor, so a coin that lands there stays.
pub fn Entries.add_spill(edit self, spill: Spill) {
  claim identical(@floor, old @floor + [spill])
  claim @tries == old @tries

  @floor.push(spill)
}
