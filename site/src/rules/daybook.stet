// What's remembered of each order: the tries that race as ghosts, and the coins on the floor.
import json { Json }
import ./cargo { Spill }
import ./course { Side }
import ./flight { Flight, Lean, Outcome }
import ./money { Coin }
import ./order { Order }

const most_tries = 5

// A finished flight. Its coins and leans are enough to fly it again exactly.
pub data Try { number: Int, coins: List<Coin>, leans: List<Lean>, ticks: Int, outcome: Outcome }
pub Try is Json

// It's none if the coins aren't the order's change, as they may not be in a save that was edited.
pub fn Try.replay(self, order: Order) -> Flight? {
  var cup = try flight.launch(order, @coins)
  var lean: Side? = none, next = 0
  while cup.outcome() is none {
    if @leans.get(next) is some(change) and change.tick <= cup.ticks {
      lean = change.side
      next += 1
    }

    cup.step(lean)
  }

  cup
}

// One order's page of the daybook. The tries are oldest first.
pub type Entries { pub readonly tries: List<Try> = [], pub readonly floor: List<Spill> = [] }
pub Entries is Json

pub fn Entries.new() -> Entries { Entries {} }

// The quickest try that was delivered whole and in time.
pub fn Entries.best(self) -> Try? {
  @tries.filter(it => it.outcome == :delivered).min_by(it => it.ticks)
}

// Notes a flight that's over. To make room, it forgets the oldest try that isn't the best.
pub fn Entries.add_try(edit self, cup: Flight) {
  claim identical(@floor, old @floor)

  outcome = cup.outcome() else return
  number = (@tries.last()?.number else 0) + 1
  @tries.push(Try {
    number,
    coins: cup.cargo.launched,
    leans: cup.leans,
    ticks: cup.ticks,
    outcome,
  })

  if @tries.size > most_tries {
    _ = @tries.remove(if @best()?.number == @tries[0].number { 1 } else { 0 })
  }
}

// Nothing else writes to the floor, so a coin that lands there stays.
pub fn Entries.add_spill(edit self, spill: Spill) {
  claim identical(@floor, old @floor + [spill])

  @floor.push(spill)
}
