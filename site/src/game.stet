// The order in hand, the coins that are counted out for it, and the flight.
import ./art/scene { Scene }
import ./controls
import ./rules/flight { Flight }
import ./rules/money { Coin }
import ./rules/order { ticks_per_second }
import ./rules/packets { Packet }

// The clock runs on for this many ticks after a flight, so that the cup can come to rest.
const settling_ticks = 300

// A hidden tab gets no frames. Counting a long gap as this many milliseconds pauses the flight.
const longest_frame = 100.0

pub var packet = Packet.ribbon
pub var coins: List<Coin> = Packet.ribbon.plan().coins
pub var cup: Flight? = none

// The ticks since the launch, with their fraction.
var clock = 0.0

pub live sale = @packet.order()
pub live outcome = @cup?.outcome()
pub live is_flying = @cup is not none and @outcome is none

pub live picture = Scene {
  packet: @packet,
  course: @sale.course,
  coins: @cup?.cargo.aboard else @coins,
  flight: @cup,
  tick: @clock,
}

pub fn let_fly() {
  if @is_flying { return }
  @cup = flight.launch(@sale, @coins)
  @clock = 0.0
}

// Brings the cup back to the desk.
pub fn call_back() {
  @cup = none
  @clock = 0.0
}

task keep_time {
  run while @cup is some(cup) and @clock < F64(cup.ticks + settling_ticks)

  var last_frame = await Window.next_frame()
  loop {
    now = await Window.next_frame()
    @clock += min(now - last_frame, longest_frame) * F64(ticks_per_second) / 1000.0
    last_frame = now
    catch_up()
  }
}

fn catch_up() {
  (clock_now, lean) = (@clock, controls.lean)
  if edit @cup is some(cup) {
    while cup.outcome() is none and F64(cup.ticks) < clock_now { cup.step(lean) }
  }
}
