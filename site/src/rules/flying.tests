// How the tests launch a cup and steer it to its end, without the page.
import ./cashier
import ./course { Side }
import ./day { Turn }
import ./flight { Flight }
import ./money { Coin }
import ./order { Order }
import ./packets { Packet }
import ./till { Metal }

// Steps a cup until its flight is over. `steer` gives the lean for each tick.
pub fn fly_on(take cup: Flight, steer: fn(Flight) -> Side?) -> Flight {
  while cup.outcome() is none { cup.step(steer(cup)) }
  cup
}

pub fn fly(order: Order, coins: [Coin], steer: fn(Flight) -> Side?) -> Flight {
  fly_on(flight.launch(order, coins) else panic("that isn't the change"), steer)
}

// Flies a day's customer these coins, from the till as she found it.
pub fn fly_in_turn(turn: Turn, coins: [Coin], steer: fn(Flight) -> Side?) -> Flight {
  fly_on(turn.launch(coins) else panic("the till hasn't got that change"), steer)
}

// Flies a single order's change, made up in one metal.
pub fn fly_made_up(packet: Packet, metal: Metal, steer: fn(Flight) -> Side?) -> Flight {
  sale = packet.order()
  fly(sale, sale.till.make_up(sale.change(), [], metal) else panic("the till can't make it"), steer)
}

// The rest are ways to steer.

// It touches no key for this many ticks, and then makes for the route as Miss Tippet would.
pub fn dawdling(cup: Flight, ticks: Int, route: [Side]) -> Side? {
  if cup.ticks < ticks { none } else { cashier.steer(cup, route) }
}

// This works up the swing of any cup.
pub fn with_the_swing(cup: Flight) -> Side? {
  if cup.swing.rate > 0.0 { :right } else { :left }
}

// Left and right by turns, at a beat that works up the swing of a cup of coppers.
pub fn to_and_fro(cup: Flight) -> Side? {
  if cup.ticks / 120 % 2 == 0 { :left } else { :right }
}

// It holds each lean for its number of ticks, and then `last` for good.
pub fn pressing(cup: Flight, presses: [(Side?, u8)], last: Side) -> Side? {
  var end = 0
  for (lean, ticks) in presses {
    end += ticks
    if cup.ticks < end { return lean }
  }

  last
}
