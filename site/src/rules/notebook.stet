// Miss Tippet's notebook: for each order, every handful from the float that she'd deliver. Flying
// them all takes seconds, which is too long for a click and too many steps for a constant.
import json
import ./cashier { Plan }
import ./money { Coin }
import ./packets { Packet }
import ./till { Till }

// The quickest come first, and on a tie the fewest coins. Each is a count of every coin, from the
// farthing up. notebook.tests checks this against the physics, and says how to write it again.
const written: Str = embed "notebook.json"

const pages: List<List<Till>> = Packet.all.map(packet => {
  json.decode<Map<Text, List<List<Size>>>>(written)[packet.name].map(counts => {
    Till.of(Coin.all.flat_map(kind => List.filled(counts[Int(kind)], kind)))
  })
})

// Whether she'd deliver these coins in a day, by her usual route and steering.
pub fn delivers(packet: Packet, coins: [Coin]) -> Bool {
  cashier.fly(packet.day_order(), Plan { coins, route: packet.plan().route }) is some(cup)
    and cup.outcome() == :delivered
}

// The handful from this till that she'd deliver soonest. She tries it first, so a mistake in the
// notebook can't have her pick one that fails.
pub fn quickest(packet: Packet, till: Till) -> List<Coin>? {
  claim if result is some(coins) { till.can_supply(coins) and delivers(packet, coins) }

  for handful in pages[Int(packet)] {
    coins = handful.coins()
    if till.can_supply(coins) and delivers(packet, coins) { return coins }
  }

  none
}

// A proof sees a constant's value and not how it was worked out, so this type says what it means.
type Trial { packet: Packet }
  claim delivers(@packet, @packet.plan().coins)

const trials: List<Trial?> = Packet.all.map(try_usual)

fn try_usual(packet: Packet) -> Trial? {
  if delivers(packet, packet.plan().coins) { Trial { packet } } else { none }
}

// Her usual handful is always a way out, once the till has its coins.
pub proof fn usual_is_delivered(packet: Packet) {
  claim delivers(packet, packet.plan().coins)

  if trials[Int(packet)] is some(trial) { was_tried(trial) }
}

proof fn was_tried(trial: Trial) { claim delivers(trial.packet, trial.packet.plan().coins) }
