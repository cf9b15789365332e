// Miss Tippet, the head cashier, who flies the cup with the same two keys that the player has.
import ./course { Side, fork_depth }
import ./flight { Flight }
import ./money { Coin }
import ./order { Order }

// The coins that she picks for an order, and the branches that she aims for.
pub data Plan { coins: List<Coin>, route: List<Side> }

// She begins a lean this many radians of swing ahead, so that it's at its widest on arrival.
const lead = 2.8

// Her whole flight. It's none if the plan's coins can't be launched.
pub fn fly(order: Order, plan: Plan) -> Flight? {
  claim terminates
  claim never panics
  claim if result is some(flown) {
    identical(flown.order, order) and flown.cargo.launched == plan.coins
  }

  var cup = try flight.launch(order, plan.coins)
  while cup.outcome() is none {
    decreases 2 * order.patience - cup.ticks

    cup.step(steer(cup, plan.route))
  }

  cup
}

pub fn steer(cup: Flight, route: [Side]) -> Side? {
  if cup.is_stalled() {
    return if cup.swing.angle > 0.0 { :left } else { :right }
  }

  (depth, side) = try next_target(cup, route)
  if depth - cup.track.depth <= cup.speed * lead / cup.handling().quickness() { side } else { none }
}

// The nearest fork or bell ahead, and the way to be leaning there.
fn next_target(cup: Flight, route: [Side]) -> (F64, Side)? {
  var targets = List<(F64, Side)>()
  fork = cup.track.route.size
  if route.get(fork) is some(side) { targets.push((fork_depth(fork), side)) }
  for fixture in cup.order.course.fixtures {
    if fixture.kind is :bell(side) and fixture.depth > cup.track.depth and fixture.is_on(route) {
      targets.push((fixture.depth, side))
    }
  }

  targets.min_by(target => target.0.ordered_bits())
}
