import ./course { Bay, Branch, Course }
import ./flying { fly, with_the_swing }
import ./till { Till }

const silver: List<Coin> = [:shilling, :sixpence]
const coppers = List.filled(18, Coin.penny)

// The change is 1s 6d, and the hanging is halfway along the left branch of the only fork.
fn order_with(hanging: course.Hanging) -> Order {
  Order {
    bill: 24,
    paid: 96,
    till: Till { pennies: 18, sixpences: 1, shillings: 1 },
    course: Course([
      Bay { left: Branch { bow: 2.0, hangings: [(10.0, hanging)] }, right: Branch { bow: 2.0 } },
    ]),
    patience: 1000,
  }
}

test "only the exact change is launched, and only in coins that the till has" {
  sale = order_with(:muslin)
  expect launch(sale, silver) is not none
  expect launch(sale, []) is none
  expect launch(sale, coppers[1..]) is none
  expect launch(sale, silver + [Coin.penny]) is none
  expect launch(sale, [:sixpence, :sixpence, :sixpence]) is none
}

test "the cup takes the branch that it leans toward" (side: Side) {
  flight = fly(order_with(:muslin), each(silver, coppers), _ => side)
  expect flight.track.route == [side] and flight.outcome() == :delivered
  expect flight.trace.all(pose => pose.across * side.sign >= 0.0)
}

test "a last-moment key doesn't overrule the way that the cup is still leaning" {
  flight =
    fly(order_with(:muslin), coppers, it => if it.track.depth < 13.5 { :left } else { :right })
  expect flight.track.route == [Side.left]
}

test "a plumb cup waits at the fork until it leans" {
  flight = fly(order_with(:muslin), silver, it => if it.ticks < 700 { none } else { :right })
  expect flight.trace[700].depth == 14.0
  expect flight.incidents.map(it => it.what) == [Happening.balked, :forked(:right)]
  expect flight.outcome() == :late
}

test "the customer walks out on a cup that never leans" {
  flight = fly(order_with(:muslin), silver, _ => none)
  expect flight.outcome() == :abandoned and flight.ticks == 2000
}

test "silver stalls in a sleeve, and gets free sooner if it's swung" {
  idle = fly(order_with(:sleeve), silver, _ => :left)
  swung =
    fly(order_with(:sleeve), silver, it => if it.is_stalled() { with_the_swing(it) } else { :left })
  expect idle.incidents.any(it => it.what is :stalled(_))
  expect swung.ticks < idle.ticks - 200
  expect not fly(order_with(:sleeve), coppers, _ => :left).incidents
    .any(it => it.what is :stalled(_))
}

test "a sleeve slips off by itself in under five seconds" {
  idle =
    fly(order_with(:sleeve), silver, it => if it.track.route.is_empty() { :left } else { none })
  stall = idle.incidents.first_where(it => it.what is :stalled(_)) else panic("it didn't stall")
  expect idle.trace[stall.tick + 300].depth == idle.trace[stall.tick].depth
  expect idle.trace[stall.tick + 450].depth > idle.trace[stall.tick].depth
}

test "muslin costs silver far more time than it costs coppers" {
  [silver_loss, copper_loss] = [silver, coppers].map(coins => {
    fly(order_with(:muslin), coins, _ => :left).ticks
      - fly(order_with(:muslin), coins, _ => :right).ticks
  }) else panic("there are two handfuls")

  expect silver_loss > 80 and 0 < copper_loss < silver_loss / 5
}

test "a bell speeds the cup on only if the cup is swung toward it" {
  plain = fly(order_with(:muslin), silver, _ => :right).ticks
  expect fly(order_with(:bell(:left)), silver, _ => :left).ticks < plain - 40
  expect fly(order_with(:bell(:right)), silver, _ => :left).ticks == plain
}

test "the closest row of bells that a course may have is rung from first to last" {
  bells = List.filled_by(4, i => (3.0 + 3.0 * F64(i), course.Hanging.bell(:left)))
  bay = Bay { left: Branch { bow: 0.0, hangings: bells }, right: Branch { bow: 2.0 } }
  sale = Order { ..order_with(:muslin), course: Course(List.filled(4, bay)) }
  flight = fly(sale, silver, _ => :left)
  expect flight.incidents.count(it => it.what is :rang(_)) == 16
}

test "a swing that's worked up spills coins, and the change arrives short" {
  flight = fly(order_with(:muslin), coppers, with_the_swing)
  expect flight.outcome() == :short and flight.cargo.spills.size > 0
  expect flight.cargo.spills.size + flight.cargo.aboard.size == 18
  expect flight.incidents.count(it => it.what is :spilled(_)) == flight.cargo.spills.size
}

test "a pose between two ticks is between theirs, and the last one lasts" {
  flight = fly(order_with(:muslin), silver, _ => :right)
  middle = (flight.trace[10].angle + flight.trace[11].angle) / 2.0
  expect flight.pose_at(10.5).angle.is_near(middle, 1e-9)
  expect flight.pose_at(1e6).depth == 44.0
}
