// Miss Tippet's notebook: for each order, every handful from the float that she'd deliver. Flying
// them all takes seconds, which is too long for a click and too many steps for a constant.
import json
import ./books { float }
import ./cashier { Plan }
import ./money { Coin }
import ./packets { Packet }
import ./till { Till }

// The quickest come first, and on a tie the fewest coins. Each is a count of every coin, from the
// farthing up. notebook.tests checks this against the physics, and says how to write it again.
const written: Str = embed "notebook.json"

const pages: List<List<Till>> = Packet.all.map(packet => {
  json.decode<Map<Text, List<List<Size>>>>(written)[packet.name].map(counts => {
    Till.of(Coin.all.flat_map(kind => List.filled(counts[Int(kind)], kind)))
  })
})

// A handful that she'd deliver in a day, by her usual route and steering.
pub type Choice { pub readonly packet: Packet, pub readonly coins: List<Coin> }
  claim is_delivered(@packet, @coins)
  claim float.can_supply(@coins)

spec fn is_delivered(packet: Packet, coins: [Coin]) -> Bool {
  cashier.fly(packet.day_order(), Plan { coins, route: packet.plan().route }) is some(cup)
    and identical(cup.order, packet.day_order())
    and cup.outcome() == :delivered
}

fn try_out(packet: Packet, coins: [Coin]) -> Choice? {
  cup = try cashier.fly(packet.day_order(), Plan { coins, route: packet.plan().route })
  if cup.outcome() == :delivered { Choice { packet, coins } } else { none }
}

// The handful from this till that she'd deliver soonest. She tries it first, so a mistake in the
// notebook can't have her pick one that fails.
pub fn quickest(packet: Packet, till: Till) -> Choice? {
  claim if result is some(choice) { choice.packet == packet and till.can_supply(choice.coins) }

  for handful in pages[Int(packet)] {
    coins = handful.coins()
    if till.can_supply(coins) and try_out(packet, coins) is some(choice) { return choice }
  }

  none
}

// The build tries her usual handful for every order.
const usual_choices: List<Choice?> = Packet.all.map(packet => try_out(packet, packet.plan().coins))

pub fn usual(packet: Packet) -> Choice {
  claim never panics
  claim result.packet == packet

  usual_choices[Int(packet)] else panic("Miss Tippet delivers every order")
}
