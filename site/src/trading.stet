// This tab's day, which is either in hand or set aside.
import json { Json }
import storage
import ./art/scene { Ghost }
import ./records
import ./relay
import ./rules/cashier { Plan }
import ./rules/day { Day, Turn, Visit }
import ./rules/flight { Flight }
import ./rules/packets { Packet }

pub data Kept { visits: List<Visit>, is_open: Bool, pardoned: Visit? = none }
pub Kept is Json

pub fn Kept.of(day: Day, is_open: Bool) -> Kept {
  Kept { visits: day.visits, is_open, pardoned: day.pardoned }
}

fn Kept.day(self) -> Day? { Day.of(@visits, pardoned: @pardoned) }

live kept = storage.slot("day", Kept { visits: [], is_open: false }, from_text: read, area: :tab)

fn read(text: Str) -> Kept? {
  found = try json.try_decode<Kept>(text)
  if found.day() is none { none } else { found }
}

pub live is_unreadable = @kept.is_unreadable

pub var today = @kept.value.day() else panic("only a day that can be read is let in")
pub var is_open = @kept.value.is_open

// Stores the day that another of this tab's pages saved out of this one's sight, if one did.
pub fn catch_up() -> Bool { relay.take_missed() is some(missed) and store(missed) }

pub fn store(day: Str) -> Bool {
  claim before Storage.set(area, _, _) { area == :tab }

  Storage.set(:tab, "day", day)
}

// Takes the day from the tab's storage, as a reload does. The slot would give a save that failed.
pub fn read_again() {
  found = read(Storage.get(:tab, "day") else "")
  @today = found?.day() else Day()
  @is_open = found?.is_open else false
}

// It's none while the day is set aside, and once it's over.
pub fn next_turn() -> Turn? {
  if @is_open { @today.turn() } else { none }
}

// Keeps what a reload is to find.
pub fn keep(day: Day) {
  claim before Storage.set(_, key, _) { key != "daybook" and key != "daybook.unread" }

  @kept.set(Kept.of(day, @is_open))
  if not @kept.has_failed { relay.pass_on(json.encode(@kept.value)) }
}

pub fn open() {
  @is_open = true
  keep(@today)
}

pub fn set_aside() {
  if not @is_open { return }
  @is_open = false
  keep(@today)
}

pub fn start_afresh() {
  @today = Day()
  open()
}

// A reload calls the cup back, so a flight is kept as if that had happened already.
pub fn note_flight(so_far: Visit) { keep(after_serving(so_far)) }

fn after_serving(visit: Visit) -> Day {
  var after = copy @today
  if not after.serve(visit) { panic("a flight from the day's own till can be booked") }
  after
}

pub fn serve(visit: Visit) {
  @today = after_serving(visit)
  keep(@today)
  records.add_day(@today)
}

pub fn beg_pardon() {
  if not @today.beg_pardon() { panic("a pardon that's on offer can be begged") }
  keep(@today)
}

// The best day's flight of this order, and today's once it has finished.
pub fn replays(packet: Packet) -> List<Ghost> {
  best = if records.best == @today { none } else { records.best }
  [(best, "Best", "#f5d76e"), (some(@today), "Now", "#8fd3f4")].filter_map(
    ((day, label, color)) => {
      Ghost { label, color, flight: try (try day).visits.get(Int(packet))?.replay() }
    }
  )
}

// The last of those, and Miss Tippet's plan for the till as its customer found it.
pub fn last_flown(packet: Packet) -> (Flight, Plan)? {
  flown_in(@today, packet) else flown_in(try records.best, packet)
}

fn flown_in(day: Day, packet: Packet) -> (Flight, Plan)? {
  (try day.visits.get(Int(packet))?.replay(), try day.earlier_turn(packet)?.plan())
}
