// The order in hand, the coins that are counted out for it, and the flight.
import ./art/scene { Scene }
import ./controls
import ./rules/flight { Flight }
import ./rules/money { Coin }
import ./rules/order { ticks_per_second }
import ./rules/packets { Packet }
import ./rules/till { Metal }

// The clock runs on for this many ticks after a flight, so that the cup can come to rest.
const settling_ticks = 300

// A hidden tab gets no frames. Counting a long gap as this many milliseconds pauses the flight.
const longest_frame = 100.0

pub var packet = Packet.ribbon
pub var coins: List<Coin> = []
pub var cup: Flight? = none

// The ticks since the launch, with their fraction.
var clock = 0.0

pub live sale = @packet.order()
pub live is_exact = @sale.accepts(@coins)
pub live outcome = @cup?.outcome()
pub live is_flying = @cup is not none and @outcome is none

pub live picture = Scene {
  packet: @packet,
  course: @sale.course,
  coins: @cup?.cargo.aboard else @coins,
  flight: @cup,
  tick: @clock,
}

// Any change to the coins brings the cup back to the desk.
fn count_out(take handful: List<Coin>) {
  call_back()
  @coins = handful
}

pub fn add_coin(coin: Coin) {
  if @sale.till.left(coin, @coins) > 0 { count_out(@coins + [coin]) }
}

pub fn put_back(coin: Coin) {
  index = @coins.find_last_where(it => it == coin) else return
  count_out(@coins[..index] + @coins[index + 1..])
}

pub fn empty_cup() { count_out([]) }

// Finishes the count. If there's nothing to finish, or no way to, it starts from an empty cup.
pub fn make_up(metal: Metal) {
  (till, change) = (@sale.till, @sale.change())
  topped_up = if @is_exact { none } else { till.make_up(change, @coins, metal) }
  count_out(
    topped_up else till.make_up(change, [], metal) else panic("every till can make its change")
  )
}

pub fn let_fly() {
  if @is_flying { return }
  @cup = flight.launch(@sale, @coins) else return
  @clock = 0.0
  Window.focus("stage")
  Window.scroll_into_view("shop")
}

// Brings the cup back to the desk.
pub fn call_back() {
  @cup = none
  @clock = 0.0
}

task keep_time {
  run while @cup is some(cup) and @clock < F64(cup.ticks + settling_ticks)

  var last_frame = await Window.next_frame()
  loop {
    now = await Window.next_frame()
    @clock += min(now - last_frame, longest_frame) * F64(ticks_per_second) / 1000.0
    last_frame = now
    catch_up()
  }
}

fn catch_up() {
  (clock_now, lean) = (@clock, controls.lean)
  if edit @cup is some(cup) {
    while cup.outcome() is none and F64(cup.ticks) < clock_now { cup.step(lean) }
  }
}
