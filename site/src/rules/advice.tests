import random
import ./course { Side }
import ./day { Day }
import ./flying { dawdling, fly, fly_in_turn, fly_made_up, with_the_swing }
import ./packets { Packet }
import ./sample_days
import ./till { Metal }

fn tips_for(metal: Metal, packet: Packet, steer: fn(Flight) -> Side?) -> List<Text> {
  after(fly_made_up(packet, metal, steer), packet.plan()).map(tip => tip.body)
}

test "there's nothing to tell Miss Tippet" (packet: Packet) {
  cup = cashier.fly(packet.order(), packet.plan()) else panic("it wasn't launched")
  expect after(cup, packet.plan()).map(tip => tip.heading) == ["True to type."]
}

test "the advice counts what went wrong" {
  expect tips_for(:silver, :ribbon, cup => if cup.ticks < 300 { none } else { :right }) == [
    "Hung plumb at 1 fork. Lean sooner, and hold it.",
    "Stalled in 1 sleeve. It takes 50 g of coin to push through.",
    "Passed 1 bell unrung. Swing into each for a shove.",
  ]
}

test "the advice says which way to change the weight" {
  expect tips_for(:copper, :ribbon, _ => :left)
    == ["This variety comes up sooner with less copper."]
  expect tips_for(:silver, :muslin, _ => :left)
    .has("This variety comes up sooner with more copper.")
}

fn flown_her_way(packet: Packet, coins: [Coin]) -> Flight {
  cashier.fly(packet.order(), Plan { coins, route: packet.plan().route })
    else panic("that isn't the change")
}

test "a quick handful that only a day's till can make isn't told to change its weight" {
  coins: List<Coin> = [:sixpence, :threepence, :penny, :farthing, :farthing, :farthing]
  cup = cashier.fly(Packet.rambler.day_order(), Plan { ..Packet.rambler.plan(), coins })
    else panic("that isn't the change")
  expect cup.ticks <= Packet.rambler.par() and on_weight(cup, Packet.rambler.plan()) is none
}

test "a handful that beats Miss Tippet's isn't told that it needs more copper" {
  coins: List<Coin> = [
    :shilling, :shilling, :penny, :penny, :halfpenny, :halfpenny, :halfpenny, :farthing,
  ]
  cup = flown_her_way(:remnant, coins)
  expect cup.ticks < Packet.remnant.par()
  expect after(cup, Packet.remnant.plan()).map(tip => tip.heading) == ["True to type."]
}

test "whatever the handful, advice to change its weight leads to a quicker one" {
  set_time_limit(2m)
  packet = Packet.all[each(0..Packet.all.size)]
  sale = packet.order()
  flights = sale.till.ways_to_make(sale.change(), []).map(coins => flown_her_way(packet, coins))
  for cup in flights.filter(it => it.outcome() == :delivered) {
    quicker = flights.filter(it => it.outcome() == :delivered and it.ticks < cup.ticks)
    gains = quicker.map(it => grams(it.cargo.launched) - grams(cup.cargo.launched))
    headings = after(cup, packet.plan()).map(tip => tip.heading)
    if headings.has("Feed well.") { expect gains.any(gain => gain > 5.0) }
    if headings.has("Sow thinly.") { expect gains.any(gain => gain < -5.0) }
  }
}

test "a try that's late by its route is told so, and isn't called healthy" {
  plan = Plan { ..Packet.rambler.plan(), route: [:left, :left, :right, :right, :left] }
  cup = cashier.fly(Packet.rambler.order(), plan) else panic("that isn't the change")
  expect cup.outcome() == :late and cup.ticks == 3034
  expect after(cup, Packet.rambler.plan()).map(tip => "{tip.heading} {tip.body}")
    == ["Late to flower. Arrived 1.34 sec over. Miss Tippet takes other branches."]
}

test "by any route, a try that isn't delivered is only told its faults, and lateness first" {
  set_time_limit(2m)
  packet = Packet.all[each(0..Packet.all.size)]
  (sale, hers) = (packet.order(), packet.plan())
  faults = [
    "Late to flower.", "Shelter from wind.", "Train early.", "Tender.", "Sow thinly.", "Feed well.",
    "Pick often.",
  ]
  dawdle = each(0, 900, 5000)
  for turns in 0..(1 << hers.route.size) {
    route = List.filled_by(hers.route.size, fork => Side.all[(turns >> fork) % 2])
    cup = fly(sale, hers.coins, it => dawdling(it, dawdle, route))
    tips = after(cup, packet.plan())
    if cup.outcome() != :delivered { expect tips.all(tip => faults.has(tip.heading)) }
    expect (tips[0].heading == "Late to flower.") == (cup.outcome() == :late) and tips.size <= 3
    if cup.outcome() == :late {
      over = cup.ticks - sale.patience
      expect tips[0].body.contains(" {over / 100}.{(over % 100).zero_pad(2)} sec over")
      expect tips[0].body.contains("other branches") == (cup.track.route != hers.route)
    }
  }
}

test "a high heap that spills on one held key is told of Miss Tippet's lower one" {
  expect tips_for(:copper, :rambler, _ => :left)[0]
    == "Shed 2d by swinging past 44°. A lower heap swings further before it spills: "
      + "Miss Tippet’s 12 coins hold to 58°."
}

test "whatever the handful, a spill is told of a lower heap just when Miss Tippet's is lower" {
  set_time_limit(2m)
  packet = Packet.all[each(0..Packet.all.size)]
  (sale, hers) = (packet.order(), packet.plan().coins.size)
  var spilled = 0
  for coins in sale.till.ways_to_make(sale.change(), []) {
    cup = fly(sale, coins, with_the_swing)
    if cup.cargo.spills.is_empty() { continue }
    spilled += 1
    tips = after(cup, packet.plan())
    expect tips.size <= 3 and tips[0].body.contains("Ease off between leans.")
    for words in ["lower heap", "{hers} coins hold to {70 - hers}°"] {
      expect tips[0].body.contains(words) == (coins.size > hers)
    }
  }

  expect spilled > 0
}

test "whatever a day's till holds, the advice only points to what's in it" {
  set_time_limit(10m)
  var rng = random.new(each(1, 2, 3)), today = Day()
  while today.turn() is some(turn) {
    handfuls = turn.books.till.ways_to_make(turn.packet.order().change(), [])
    route = turn.packet.plan().route
    flights = handfuls.map(coins => fly_in_turn(turn, coins, cup => cashier.steer(cup, route)))
    delivered = flights.filter(it => it.outcome() == :delivered)
    best = delivered.min_by(it => (it.ticks, it.cargo.launched.size)) else panic("none arrives")

    // The weight is faulted just when the till's best is quicker, and clearly lighter or heavier.
    for cup in delivered {
      gain = grams(best.cargo.launched) - grams(cup.cargo.launched)
      headings = after(cup, turn.plan()).map(tip => tip.heading)
      expect headings.has("Sow thinly.") == (best.ticks < cup.ticks and gain < -20.0)
      expect headings.has("Feed well.") == (best.ticks < cup.ticks and gain > 20.0)
    }

    coins = handfuls[rng.below(handfuls.size)]
    swung = fly_in_turn(turn, coins, with_the_swing)
    hers = best.cargo.launched.size
    expect after(swung, turn.plan()).any(tip => tip.body.contains("Tippet’s {hers} coins"))
      == (not swung.cargo.spills.is_empty() and coins.size > hers)
    sample_days.serve(edit today, coins)
  }
}
