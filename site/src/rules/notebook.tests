import ./order { Order }

fn time_of(packet: Packet, till: Till, coins: [Coin]) -> Int? {
  sale = Order { ..packet.order(), till }
  cup = try cashier.fly(sale, Plan { ..packet.plan(), coins })
  if cup.outcome() == :delivered { cup.ticks } else { none }
}

// Flies every handful that the float can make.
fn page_by_flying(packet: Packet) -> List<Till> {
  ways = float.ways_to_make(packet.order().change(), [])
  timed = ways.filter_map(coins => (try time_of(packet, float, coins), copy coins))
  timed.sorted_by(it => (it.0, it.1.size)).map(it => Till.of(it.1))
}

// If a layout or the physics changes, `stet eval --json` on this gives the new notebook.json.
pub fn rewritten() -> Text {
  lines = Packet.all.map(packet => {
    counts = page_by_flying(packet).map(handful => Coin.all.map(kind => handful.stock(kind)))
    "\"{packet.name}\":{json.encode(counts)}"
  })

  "\{\n{lines.join(",\n")}\n}\n"
}

test "the notebook has just the handfuls that she'd deliver, with the quickest first" {
  set_time_limit(3m)
  expect written == rewritten()
}

test "she picks from what the till has, or not at all" {
  expect quickest(:ribbon, float)?.coins == some(List.filled(3, Coin.sixpence))
  expect quickest(:ribbon, Till { shillings: 1, sixpences: 2 })?.coins
    == some([Coin.shilling, :sixpence])
  expect quickest(:ribbon, Till { shillings: 2 }) is none

  // This is Lady Thrupp's change, but it's too light for the sleeves.
  expect quickest(:mutton, Till { shillings: 2, farthings: 1 }) is none
}
