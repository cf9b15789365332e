// The days that the tests of the rules and of the page have in common.
import ./cashier { Plan }
import ./day { Day, Turn, Visit }
import ./money { Coin }
import ./till { Till }

// These win first prize in 121.74 sec, with no trip to the safe.
pub const thrifty: List<Till> = [
  Till { shillings: 1, threepences: 1, pennies: 3 },
  Till { pennies: 12, halfpennies: 7 },
  Till { sixpences: 2, threepences: 2, pennies: 1 },
  Till { shillings: 1, pennies: 12, farthings: 1 },
  Till { sixpences: 1, threepences: 1, pennies: 1, halfpennies: 1, farthings: 1 },
  Till { shillings: 1, sixpences: 1, pennies: 9, halfpennies: 1, farthings: 1 },
]

// These leave no farthing for Lady Thrupp.
pub const farthingless: List<Till> = [
  Till { shillings: 1, pennies: 5, farthings: 4 },
  Till { pennies: 15, halfpennies: 1 },
  Till { shillings: 1, sixpences: 1, pennies: 1 },
]

pub fn turn_of(day: Day) -> Turn { day.turn() else panic("the day is over") }

// Serves the next customer these coins, steered as Miss Tippet steers.
pub fn send(edit day: Day, coins: [Coin]) {
  turn = turn_of(day)
  var cup = turn.launch(coins) else panic("that can't be launched")
  while cup.outcome() is none { cup.step(cashier.steer(cup, turn.packet.plan().route)) }
  expect day.serve(turn.ended_by(cup))
}

pub fn after_sending(handfuls: [Till]) -> Day {
  var day = Day()
  for handful in handfuls { send(edit day, handful.coins()) }
  day
}

// The day once Miss Tippet has picked the coins for this many customers.
pub fn after_asking(customers: Int) -> Day {
  var day = Day()
  for _ in 0..customers { send(edit day, turn_of(day).choice.coins) }
  day
}
