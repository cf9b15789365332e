// This tab's day, which is either in hand or set aside.
import ./art/scene { Ghost }
import ./records
import ./rules/cashier { Plan }
import ./rules/day { Day, Turn, Visit }
import ./rules/flight { Flight }
import ./rules/packets { Packet }
import ./tab_day { Found }

var found_at_load = tab_day.find()

pub var today = @found_at_load.day
pub var is_open = @found_at_load.is_open

pub fn take_up(found: Found) {
  @today = found.day
  @is_open = found.is_open
}

// It's none while the day is set aside, and once it's over.
pub fn next_turn() -> Turn? {
  if @is_open { @today.turn() } else { none }
}

fn keep(day: Day) { tab_day.save(day, @is_open) }

pub fn open() {
  @is_open = true
  keep(@today)
}

pub fn set_aside() {
  if not @is_open { return }
  @is_open = false
  keep(@today)
}

pub fn start_afresh() {
  @today = Day()
  open()
}

// A reload calls the cup back, so a flight is kept as if that had happened already.
pub fn note_flight(so_far: Visit) { keep(after_serving(so_far)) }

fn after_serving(visit: Visit) -> Day {
  var after = copy @today
  if not after.serve(visit) { panic("a flight from the day's own till can be booked") }
  after
}

pub fn serve(visit: Visit) {
  @today = after_serving(visit)
  keep(@today)
  records.add_day(@today)
}

pub fn beg_pardon() {
  if not @today.beg_pardon() { panic("a pardon that's on offer can be begged") }
  keep(@today)
}

// The best day's flight of this order, and today's once it has finished.
pub fn replays(packet: Packet) -> List<Ghost> {
  best = if records.best == @today { none } else { records.best }
  [(best, "Best", "#f5d76e"), (some(@today), "Now", "#8fd3f4")].filter_map(
    ((day, label, color)) => {
      Ghost { label, color, flight: try (try day).visits.get(Int(packet))?.replay() }
    }
  )
}

// The last of those, and Miss Tippet's plan for the till as its customer found it.
pub fn last_flown(packet: Packet) -> (Flight, Plan)? {
  flown_in(@today, packet) else flown_in(try records.best, packet)
}

fn flown_in(day: Day, packet: Packet) -> (Flight, Plan)? {
  (try day.visits.get(Int(packet))?.replay(), try day.earlier_turn(packet)?.plan())
}
