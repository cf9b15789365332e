// This tab's day, and whether it's in hand.
import ./records
import ./rules/day { Day, Turn }
import ./rules/flight { Flight }
import ./tab_day { Found }

// A customer who has been served stays at the counter until her receipt is put away.
pub type Phase = set_aside | serving(Turn) | served(Turn) | cashing_up

var found_at_load = tab_day.find()

pub var today = @found_at_load.day
pub var phase = phase_of(@found_at_load)

// This is fixed at the launch, so that a new best day is compared with the one that it beat.
pub var day_to_beat: Day? = none

pub live is_open = @phase is not :set_aside
pub live is_cashing_up = @phase is :cashing_up
pub live is_till_shut = @phase is :served(_) | :cashing_up

pub live time = if @phase is :serving(turn) { @today.time_at(turn) } else { @today.time() }

// What each trip to the safe has brought for the customer at the counter.
pub live fetched = if @phase is :serving(turn) | :served(turn) {
  @today.fetched_for(turn)
} else {
  []
}

// While a receipt offers the pardon, the day as begging it would leave it.
pub live day_if_pardoned = if @phase is :served(_) { @today.after_pardon() } else { none }

fn phase_of(found: Found) -> Phase {
  if found.is_open { next_in(found.day) } else { :set_aside }
}

fn next_in(day: Day) -> Phase {
  if day.turn() is some(turn) { :serving(turn) } else { :cashing_up }
}

pub fn take_up(found: Found) {
  @today = found.day
  @phase = phase_of(found)
}

// The next customer steps up, or the ledger is opened if there's none.
pub fn call_next() { @phase = next_in(@today) }

pub fn open() {
  call_next()
  save(@today)
}

pub fn set_aside() {
  if not @is_open { return }
  @phase = :set_aside
  save(@today)
}

pub fn start_afresh() {
  @today = Day()
  open()
}

pub fn beg_pardon() {
  if not @today.beg_pardon() { panic("a pardon that's on offer can be begged") }
  call_next()
  save(@today)
}

pub fn note_launch(cup: Flight) {
  @day_to_beat = records.best
  note_flight(cup)
}

// A reload calls the cup back, so a flight is saved as if that had happened already.
pub fn note_flight(cup: Flight) {
  if @phase is :serving(turn) { save(after_serving(turn, cup)) }
}

// Books the customer's flight, which has ended or is being called back.
pub fn serve(cup: Flight) {
  :serving(turn) = @phase else panic("a day's cup only flies to a customer who is waiting")
  @today = after_serving(turn, cup)
  @phase = :served(turn)
  save(@today)
  records.add_day(@today)
}

fn after_serving(turn: Turn, cup: Flight) -> Day {
  var after = copy @today
  if not after.serve(turn.ended_by(cup)) { panic("a flight from the day's own till can be booked") }
  after
}

fn save(day: Day) { tab_day.save(day, @is_open) }
