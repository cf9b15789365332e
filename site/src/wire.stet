// The cup on the wire, and the clock that moves it on.
import ./art/scene { Ghost }
import ./controls
import ./desk
import ./records
import ./rules/flight { Flight, Incident }
import ./rules/order { ticks_per_second }
import ./rules/track
import ./sound
import ./trading

// The clock runs on for this many ticks after a flight, so that the cup can come to rest.
const settling_ticks = 300

// A hidden tab gets no frames. Counting a long gap as this many milliseconds pauses the flight.
const longest_frame = 100.0

// It stays on the wire for as long as its receipt is showing.
pub var cup: Flight? = none

// These are fixed at the launch, so that a flight doesn't meet its own ghost as it ends.
pub var rivals: List<Ghost> = []

// The ticks since the launch, with their fraction.
pub var clock = 0.0

pub live outcome = @cup?.outcome()
pub live is_flying = @cup is not none and @outcome is none
pub live has_receipt = @outcome is not none

pub fn launch(take launched: Flight, take ghosts: List<Ghost>) {
  @cup = launched
  @rivals = ghosts
  @clock = 0.0
  sound.twang()
}

pub fn clear() {
  @cup = none
  @rivals = []
  @clock = 0.0
}

task keep_time {
  run while @cup is some(cup) and @clock < F64(cup.ticks + settling_ticks)

  var last_frame = await Window.next_frame()
  loop {
    now = await Window.next_frame()
    @clock += min(now - last_frame, longest_frame) * F64(ticks_per_second) / 1000.0
    last_frame = now
    if @is_flying { play_frame() }
  }
}

// Steps the flight until it's level with the clock, and deals with what happened meanwhile.
fn play_frame() {
  var flying = @cup else return
  seen = flying.incidents.size
  while flying.outcome() is none and F64(flying.ticks) < @clock { flying.step(controls.lean) }
  news = flying.incidents[seen..]
  book_spills(flying, news)
  if flying.outcome() is not none { book_ending(flying) }
  play_sounds(flying, news)
  wind_back_to_fork(flying, news)
  @cup = flying
}

// A coin is booked as it falls, so that calling the cup back or reloading can't unspill it.
fn book_spills(flying: Flight, news: [Incident]) {
  spills = news.filter_map(it => if it.what is :spilled(spill) { spill } else { none })
  for spill in spills { records.add_spill(desk.packet, spill) }
  if not spills.is_empty() and flying.outcome() is none { trading.note_flight(flying) }
}

fn book_ending(flown: Flight) {
  if trading.is_open { trading.serve(flown) } else { records.add_try(desk.packet, flown) }
}

fn play_sounds(flying: Flight, news: [Incident]) {
  for incident in news { sound.of_incident(incident.what) }
  if flying.outcome() is some(ending) { sound.of_outcome(ending) }
}

// A frame that would miss the lean that took a branch shows the fork's own tick instead.
fn wind_back_to_fork(flying: Flight, news: [Incident]) {
  for incident in news {
    if incident.what is :forked(side) and track.leaning(flying.pose_at(@clock).angle) != side {
      @clock = F64(incident.tick)
    }
  }
}
