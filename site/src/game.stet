// The order in hand, the coins that are counted out for it, and the flight.
import ./art/inks
import ./art/scene { Ghost, Scene }
import ./art/spills
import ./controls
import ./desk
import ./records
import ./rules/books { Books }
import ./rules/cashier { Plan }
import ./rules/flight { Flight }
import ./rules/money { Coin }
import ./rules/order { ticks_per_second }
import ./rules/packets { Packet }
import ./rules/till { Metal }
import ./rules/track
import ./sound
import ./tab_day { Found }
import ./trading

// The clock runs on for this many ticks after a flight, so that the cup can come to rest.
const settling_ticks = 300

// A hidden tab gets no frames. Counting a long gap as this many milliseconds pauses the flight.
const longest_frame = 100.0

pub var coins: List<Coin> = []
pub var cup: Flight? = none
pub var is_racing_cashier = false

// These are fixed at the launch, so that a flight doesn't meet its own ghost as it ends.
var ghosts: List<Ghost> = []

// The ticks since the launch, with their fraction.
var clock = 0.0

pub live is_exact = desk.sale.accepts(@coins)
pub live outcome = @cup?.outcome()
pub live is_flying = @cup is not none and @outcome is none

// Where the day's coins are at this moment.
pub live day_books: Books = if trading.phase is :serving(turn) {
  turn.books_with(@coins, @cup?.cargo.spills else [])
} else {
  trading.today.books
}

// The cup on the wire is for the packet in hand, and was launched with the coins that were counted.
tested claim if @cup is some(cup) { cup.order == desk.sale and cup.cargo.launched == @coins }

// Whatever it has spilled is already on this packet's floor.
tested claim if @cup is some(cup) { cup.cargo.spills.all(spill => desk.entries.floor.has(spill)) }

// In a day, the coins that are counted or flying came from the till as the day has left it.
tested claim if trading.phase is :serving(turn) {
  trading.today.turn() == turn and desk.till.can_supply(@coins)
}

// This is apart from `entries`, so that a spill doesn't have every try flown again.
live tries = desk.entries.tries

live try_replays = @tries.filter_map(it => {
  Ghost { label: "{it.number}", color: color_of_try(it.number), flight: try it.replay(desk.sale) }
})

pub live replays = if trading.is_open { trading.replays(desk.packet) } else { @try_replays }

// The flight that the packet's back advises on, and Miss Tippet's plan for the same till.
// While there's a receipt it's that flight, even if another tab has flown since.
pub live advised: (Flight, Plan)? = if @outcome is not none {
  @cup.map(it => (it, desk.her_plan))
} else if trading.is_open {
  trading.last_flown(desk.packet)
} else {
  @try_replays.last().map(it => (it.flight, desk.her_plan))
}

pub fn color_of_try(number: Int) -> Literal {
  inks.of_ghost(number, @tries.last()?.number else number)
}

// These are apart from `picture`, so that the floor isn't gathered again for each frame.
live falls: List<spills.Fall> = if @cup is some(cup) { spills.falls(cup, @clock) } else { [] }
live heaps = spills.landed(desk.entries.floor, @falls)

pub live picture = Scene {
  packet: desk.packet,
  course: desk.sale.course,
  coins: @cup?.cargo.aboard else @coins,
  flight: @cup,
  tick: @clock,
  ghosts: @ghosts,
  floor: @heaps,
}

pub fn choose(packet: Packet) {
  if packet == desk.packet and not trading.is_open { return }
  call_back()
  clear_desk()
  trading.set_aside()
  desk.choose(packet)
}

pub fn open_day() {
  if trading.is_open { return }
  clear_desk()
  trading.open()
}

pub fn start_fresh_day() {
  clear_desk()
  trading.start_afresh()
}

pub fn beg_pardon() {
  if trading.day_if_pardoned is none { return }
  clear_desk()
  trading.beg_pardon()
}

// Takes up the tab's day as a reload would, once Back or Forward has found it again. A single order
// goes on, unless the day has been opened since.
pub fn take_up(found: Found) {
  if trading.is_open or found.is_open {
    clear_desk()
    desk.choose_as_remembered()
  }

  trading.take_up(found)
}

// Makes ready for another order.
fn clear_desk() {
  clear_wire()
  @coins = []
  @is_racing_cashier = false
}

// Any change to the coins brings the cup back to the desk.
fn count_out(take handful: List<Coin>) {
  call_back()
  @coins = handful
}

pub fn add_coin(coin: Coin) {
  if desk.till.left(coin, @coins) == 0 { return }
  count_out(@coins + [coin])
  sound.clink(coin)
}

pub fn put_back(coin: Coin) {
  index = @coins.find_last_where(it => it == coin) else return
  count_out(@coins[..index] + @coins[index + 1..])
}

pub fn empty_cup() { count_out([]) }

// Finishes the count. If there's nothing to finish, or no way to, it starts from an empty cup.
pub fn make_up(metal: Metal) {
  change = desk.sale.change()
  topped_up = if @is_exact { none } else { desk.till.make_up(change, @coins, metal) }
  count_out(
    topped_up else desk.till.make_up(change, [], metal) else panic("every till can make its change")
  )
  sound.pour(@coins)
}

// Miss Tippet counts out her own handful, and flies as a ghost until there's another order.
pub fn ask_cashier() {
  count_out(desk.her_plan.coins)
  sound.pour(@coins)
  @is_racing_cashier = true
}

pub fn let_fly() {
  if @is_flying or trading.is_till_shut { return }
  launched = if trading.phase is :serving(turn) {
    turn.launch(@coins)
  } else {
    flight.launch(desk.sale, @coins)
  }

  flying = launched else return
  trading.note_launch(flying)
  @cup = flying
  @ghosts = @replays
  if @is_racing_cashier and cashier.fly(desk.sale, desk.her_plan) is some(hers) {
    @ghosts.push(Ghost { label: "T", color: "#fff", flight: hers })
  }

  @clock = 0.0
  sound.twang()
  Window.focus("stage")
  Window.scroll_into_view("shop")
}

// Brings the cup back to the desk. In a day that was her one flight, so the next customer steps up.
pub fn call_back() {
  if trading.is_open and @cup is some(cup) {
    if @is_flying { trading.serve(cup) }
    clear_desk()
    trading.call_next()
  } else {
    clear_wire()
  }
}

fn clear_wire() {
  @cup = none
  @ghosts = []
  @clock = 0.0
}

task keep_time {
  run while @cup is some(cup) and @clock < F64(cup.ticks + settling_ticks)

  var last_frame = await Window.next_frame()
  loop {
    now = await Window.next_frame()
    @clock += min(now - last_frame, longest_frame) * F64(ticks_per_second) / 1000.0
    last_frame = now
    catch_up()
  }
}

// Steps the flight until it's level with the clock.
fn catch_up() {
  if not @is_flying { return }
  var flying = @cup else return
  seen = flying.incidents.size
  while flying.outcome() is none and F64(flying.ticks) < @clock { flying.step(controls.lean) }
  for incident in flying.incidents[seen..] {
    // A coin is booked as it falls, so that calling the cup back or reloading can't unspill it.
    if incident.what is :spilled(spill) { records.add_spill(desk.packet, spill) }
    sound.of_incident(incident.what)

    // A frame that would miss the lean that took a branch shows the fork's own tick instead.
    if incident.what is :forked(side) and track.leaning(flying.pose_at(@clock).angle) != side {
      @clock = F64(incident.tick)
    }
  }

  if flying.outcome() is some(ending) {
    if trading.is_open { trading.serve(flying) } else { records.add_try(desk.packet, flying) }

    sound.of_outcome(ending)
  }

  if flying.incidents[seen..].any(it => it.what is :spilled(_)) { trading.note_flight(flying) }
  @cup = flying
}
