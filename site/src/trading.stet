// This tab's day, which is either in hand or set aside.
import ./art/scene { Ghost }
import ./rules/day { Day, Visit }
import ./rules/packets { Packet }

pub var today = Day()
pub var is_open = false

pub fn open() { @is_open = true }

pub fn set_aside() { @is_open = false }

// Today's flight of this order, once it has finished.
pub fn replays(packet: Packet) -> List<Ghost> {
  flown = @today.visits.get(Int(packet))?.replay() else return []
  [Ghost { label: "Now", color: "#8fd3f4", flight: flown }]
}

pub fn serve(visit: Visit) {
  if not @today.serve(visit) { panic("a flight from the day's own till can be booked") }
}
