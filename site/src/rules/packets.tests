import ./course { Side }
import ./flying { fly, fly_made_up, pressing }

expect Packet.all.map(packet => money.price(packet.order().change()))
  == ["1s 6d", "1s 3½d", "1s 7d", "2s ¼d", "10¾d", "2s 3¾d"]

// The prizes that players have already won are worked out from these.
expect Packet.all.map(packet => packet.par()) == [1185, 2507, 1202, 1958, 2363, 2865]

// Miss Tippet's reflexes are perfect, so her times don't show that a person could do it.
test "every order can be delivered by someone who changes keys only four times a second" {
  packet = Packet.all[each(0..6)]
  (plan, beat) = (packet.plan(), each(0, 8, 16))
  cup = fly(packet.order(), plan.coins, it => {
    if it.ticks % 25 == beat { cashier.steer(it, plan.route) } else { it.leans.last()?.side }
  })

  expect cup.outcome() == :delivered
}

fn time_in(metal: till.Metal, packet: Packet) -> Int {
  route = packet.plan().route
  fly_made_up(packet, metal, it => cashier.steer(it, route)).ticks
}

test "no one metal wins everywhere" {
  expect time_in(:copper, :muslin) < time_in(:silver, :muslin)
  expect time_in(:silver, :bells) < time_in(:copper, :bells)
  expect Packet.mutton.par() < min(time_in(:silver, :mutton), time_in(:copper, :mutton))
}

// The claims stop at the route, since the wire's curve is a sine.
test "however it's flown, the cup leaves each fork on the side that it leaned to there" (
  packet: Packet,
  metal: till.Metal,
  presses: List<(Side?, u8)>,
  last_lean: Side,
) {
  cup = fly_made_up(packet, metal, it => pressing(it, presses, last_lean))
  for bay in 0..cup.order.course.bays.size {
    fork = 14.0 + 28.0 * F64(bay)
    beyond = cup.trace.first_where(it => it.depth >= fork + 2.0) else break
    tick = cup.trace.find_where(it => it.depth >= fork and it.angle.abs() >= 8.0)
      else panic("it passed a fork without leaning")
    sign = cup.trace[tick].angle.sign()
    expect cup.trace[tick].depth < fork + 0.2 and beyond.across * sign > 0.5

    // The frame that first shows the branch may be drawn up to a tick earlier.
    expect [0.5, 0.99].all(lag => cup.pose_at(F64(tick) - lag).angle * sign > 2.0)
  }
}

test "nothing hangs where the branches are too close to tell which one it's on" {
  wires = Packet.all[each(0..6)].order().course
  for fixture in wires.fixtures.filter(it => it.branch is not none) {
    expect (wires.across(fixture.depth, :left) - wires.across(fixture.depth, :right)).abs() > 2.3
  }
}

test "no two hangings on one route are within three meters" {
  wires = Packet.all[each(0..6)].order().course
  var route = List<Side>()
  for _ in wires.bays { route.push(each(Side.left, Side.right)) }
  depths = wires.fixtures.filter(it => it.is_on(route)).map(it => it.depth)
  for i in 1..depths.size { expect depths[i] - depths[i - 1] >= 3.0 }
}

test "the prizes go by how close a time is to Miss Tippet's" {
  expect Packet.ribbon.par() == 1185
  expect [1215, 1216, 1792, 1793, 2400, 2401].map(ticks => Packet.ribbon.prize_for(ticks))
    == [some(Prize.first), :second, :second, :third, :third, none]
}
