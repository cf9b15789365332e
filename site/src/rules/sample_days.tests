// The days that the tests of the rules and of the page have in common.
import ./cashier
import ./course { Side }
import ./day { Day, Turn, Visit }
import ./flight { Flight }
import ./flying { fly_in_turn, to_and_fro }
import ./money { Coin }
import ./packets { Packet }
import ./till { Till }

// These win first prize in 121.74 sec, with no trip to the safe.
pub const thrifty: List<Till> = [
  Till { shillings: 1, threepences: 1, pennies: 3 },
  Till { pennies: 12, halfpennies: 7 },
  Till { sixpences: 2, threepences: 2, pennies: 1 },
  Till { shillings: 1, pennies: 12, farthings: 1 },
  Till { sixpences: 1, threepences: 1, pennies: 1, halfpennies: 1, farthings: 1 },
  Till { shillings: 1, sixpences: 1, pennies: 9, halfpennies: 1, farthings: 1 },
]

// These leave no farthing for Lady Thrupp.
pub const farthingless: List<Till> = [
  Till { shillings: 1, pennies: 5, farthings: 4 },
  Till { pennies: 15, halfpennies: 1 },
  Till { shillings: 1, sixpences: 1, pennies: 1 },
]

// The day that has these visits, which a test has edited.
pub fn day_with(visits: [Visit]) -> Day { Day.of(visits) else panic("no day could go that way") }

// A finished day as it stood before the Mayoress's flight.
pub fn before_the_last(day: Day) -> Day {
  Day.of(day.visits[..5], pardoned: day.pardoned) else panic("that day isn't finished")
}

pub fn turn_of(day: Day) -> Turn { day.turn() else panic("the day is over") }

// Serves the next customer these coins, steered as Miss Tippet steers.
pub fn serve(edit day: Day, coins: [Coin]) {
  route = Packet.all[day.visits.size].plan().route
  serve_by(edit day, coins, cup => cashier.steer(cup, route))
}

// Serves the next customer these coins and touches no key, so that she gives up.
pub fn neglect(edit day: Day, coins: [Coin]) {
  serve_by(edit day, coins, _ => none)
  expect day.visits.last()?.outcome == :abandoned
}

fn serve_by(edit day: Day, coins: [Coin], steer: fn(Flight) -> Side?) {
  turn = turn_of(day)
  expect day.serve(turn.ended_by(fly_in_turn(turn, coins, steer)))
}

pub fn after_sending(handfuls: [Till]) -> Day {
  var day = Day()
  for handful in handfuls { serve(edit day, handful.coins()) }
  day
}

// The day once Miss Tippet has picked the coins for this many customers.
pub fn after_asking(customers: Int) -> Day {
  var day = Day()
  for _ in 0..customers { serve(edit day, turn_of(day).choice.coins) }
  day
}

// The thrifty day up to this many customers, but Lady Thrupp's change was first sent late in
// silver, and her pardon begged. The whole of it takes 126.74 sec.
pub fn after_begging(customers: Size) -> Day {
  var day = after_sending(thrifty[..3])
  serve(edit day, [:shilling, :shilling, :farthing])
  expect day.beg_pardon()
  for handful in thrifty[3..customers] { serve(edit day, handful.coins()) }
  day
}

// Sends the next customer these coins, and swings them until one falls.
pub fn after_swinging(take day: Day, coins: [Coin]) -> Day {
  serve_by(edit day, coins, cup => if cup.cargo.spills.is_empty() { to_and_fro(cup) } else { none })
  day
}

// Lady Thrupp is sent the farthing that was fetched for her, on top of the heap, and it's spilled.
pub fn after_spilling_the_farthing() -> Day {
  after_swinging(
    after_sending(farthingless),
    Till { sixpences: 1, pennies: 18, farthings: 1 }.coins(),
  )
}
