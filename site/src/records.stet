// The daybook as this browser keeps it.
import json { Json }
import storage
import ./rules/cargo { Spill }
import ./rules/daybook { Entries }
import ./rules/flight { Flight }
import ./rules/packets { Packet, Prize }

// The pages go by their packets' names.
data Saved { pages: Map<Text, Entries> = Map() }
Saved is Json

// Earlier builds kept it here. It's only read, and the first save carries it over.
live earlier = storage.slot("daybook", Saved {})

// This is the one area that outlasts a browser that's killed.
live saved = storage.slot("daybook", @earlier.value, area: :unsent)

pub fn of(packet: Packet) -> Entries { @saved.value.pages.get(packet.name) else Entries() }

pub fn prize(packet: Packet) -> Prize? { packet.prize_for(try of(packet).best()?.ticks) }

pub fn add_try(packet: Packet, cup: Flight) {
  @saved.change(it => it.pages.get_or_insert(packet.name, Entries()).add_try(cup))
}

pub fn add_spill(packet: Packet, spill: Spill) {
  @saved.change(it => it.pages.get_or_insert(packet.name, Entries()).add_spill(spill))
}
