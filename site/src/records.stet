// The daybook as this browser keeps it.
import json { Json }
import storage
import ./rules/cargo { Spill }
import ./rules/daybook { Entries }
import ./rules/flight { Flight }
import ./rules/packets { Packet, Prize }

// The pages go by their packets' names.
data Saved { pages: Map<Text, Entries> = Map() }
Saved is Json

live saved = storage.slot("daybook", Saved {})

pub fn of(packet: Packet) -> Entries { @saved.value.pages.get(packet.name) else Entries() }

pub fn prize(packet: Packet) -> Prize? { packet.prize_for(try of(packet).best()?.ticks) }

pub fn add_try(packet: Packet, cup: Flight) {
  @saved.change(it => it.pages.get_or_insert(packet.name, Entries()).add_try(cup))
}

pub fn add_spill(packet: Packet, spill: Spill) {
  @saved.change(it => it.pages.get_or_insert(packet.name, Entries()).add_spill(spill))
}
