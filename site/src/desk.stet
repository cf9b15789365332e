// The order in hand, which is the chosen packet's or the day's customer's.
import ./records
import ./rules/packets { Packet }
import ./trading

var chosen = remembered() else Packet.ribbon

pub live packet = match trading.phase {
  :set_aside => @chosen
  :serving(turn) | :served(turn) => turn.packet
  // The last customer's packet stays out beside the ledger, with the advice on her flight.
  :cashing_up => Packet.remnant
}

pub live sale = if trading.is_open { @packet.day_order() } else { @packet.order() }
pub live entries = records.of(@packet)

// The till as this order's customer found it, and how Miss Tippet would fill the order from that.
pub live (till, her_plan) = match trading.phase {
  :serving(turn) | :served(turn) => (turn.books.till, turn.plan())
  :set_aside | :cashing_up => (@sale.till, @packet.plan())
}

pub fn choose(packet: Packet) {
  @chosen = packet
  remember(packet)
}

// Another of this tab's pages may have chosen a packet since this one did.
pub fn choose_as_remembered() { @chosen = remembered() else @chosen }

// Each tab keeps its own packet. If storage is full, a reload only goes back to an earlier one.
fn remember(chosen: Packet) {
  claim before Storage.set(area, _, _) { area == :tab }

  _ = Storage.set(:tab, "packet", chosen.name)
}

fn remembered() -> Packet? { Packet.from_name(try Storage.get(:tab, "packet")) }
