// The order in hand, the coins that are counted out for it, and the flight.
import ./art/inks
import ./art/scene { Ghost, Scene }
import ./art/spills
import ./controls
import ./records
import ./rules/books { Books }
import ./rules/cashier { Plan }
import ./rules/day { Day }
import ./rules/flight { Flight }
import ./rules/money { Coin }
import ./rules/order { ticks_per_second }
import ./rules/packets { Packet }
import ./rules/till { Metal }
import ./rules/track
import ./sound
import ./tab_day { Found }
import ./trading

// The clock runs on for this many ticks after a flight, so that the cup can come to rest.
const settling_ticks = 300

// A hidden tab gets no frames. Counting a long gap as this many milliseconds pauses the flight.
const longest_frame = 100.0

var chosen_packet = remembered_packet() else Packet.ribbon

// In a day, the customer at the counter. She stays until her receipt is put away.
pub var turn = trading.next_turn()

pub var coins: List<Coin> = []
pub var cup: Flight? = none
pub var is_racing_cashier = false

// These are fixed at the launch, so that a flight doesn't meet its own ghost as it ends.
var ghosts: List<Ghost> = []
pub var day_to_beat: Day? = none

// The ticks since the launch, with their fraction.
var clock = 0.0

pub live packet = if trading.is_open { @turn?.packet else Packet.remnant } else { @chosen_packet }
pub live sale = if trading.is_open { @packet.day_order() } else { @packet.order() }
live till = @turn?.books.till else @sale.till
pub live entries = records.of(@packet)
pub live is_exact = @sale.accepts(@coins)
pub live outcome = @cup?.outcome()
pub live is_flying = @cup is not none and @outcome is none

// In a day, the customer whose flight is still to be booked.
live unserved = if @outcome is none { @turn } else { none }
pub live is_till_shut = trading.is_open and @unserved is none

pub live is_cashing_up = trading.is_open and @turn is none

// While a receipt offers the pardon, the day as begging it would leave it.
pub live day_if_pardoned = if @turn is not none and @outcome is not none {
  trading.today.after_pardon()
} else {
  none
}

pub live day_time = if @unserved is some(turn) {
  trading.today.time_at(turn)
} else {
  trading.today.time()
}

// Where the day's coins are at this moment.
pub live day_books: Books =
  @unserved?.books_with(@coins, @cup?.cargo.spills else []) else trading.today.books

// How Miss Tippet would fill the order from this till.
live her_plan = @turn?.plan() else @packet.plan()

// The cup on the wire is for the packet in hand, and was launched with the coins that were counted.
tested claim if @cup is some(cup) { cup.order == @sale and cup.cargo.launched == @coins }

// Whatever it has spilled is already on this packet's floor.
tested claim if @cup is some(cup) { cup.cargo.spills.all(spill => @entries.floor.has(spill)) }

// In a day, the coins that are counted or flying came from the till as the day has left it.
tested claim if @unserved is some(turn) {
  trading.today.turn() == turn and @till.can_supply(@coins)
}

// This is apart from `entries`, so that a spill doesn't have every try flown again.
live tries = @entries.tries

live try_replays = @tries.filter_map(it => {
  Ghost { label: "{it.number}", color: color_of_try(it.number), flight: try it.replay(@sale) }
})

pub live replays = if trading.is_open { trading.replays(@packet) } else { @try_replays }

// The flight that the packet's back advises on, and Miss Tippet's plan for the same till.
// While there's a receipt it's that flight, even if another tab has flown since.
pub live advised: (Flight, Plan)? = if @outcome is not none {
  @cup.map(it => (it, @her_plan))
} else if trading.is_open {
  trading.last_flown(@packet)
} else {
  @try_replays.last().map(it => (it.flight, @her_plan))
}

pub fn color_of_try(number: Int) -> Literal {
  inks.of_ghost(number, @tries.last()?.number else number)
}

// These are apart from `picture`, so that the floor isn't gathered again for each frame.
live falls: List<spills.Fall> = if @cup is some(cup) { spills.falls(cup, @clock) } else { [] }
live heaps = spills.landed(@entries.floor, @falls)

pub live picture = Scene {
  packet: @packet,
  course: @sale.course,
  coins: @cup?.cargo.aboard else @coins,
  flight: @cup,
  tick: @clock,
  ghosts: @ghosts,
  floor: @heaps,
}

pub fn choose(chosen: Packet) {
  if chosen == @packet and not trading.is_open { return }
  call_back()
  trading.set_aside()
  @chosen_packet = chosen
  step_up()
  remember(chosen)
}

pub fn open_day() {
  if trading.is_open { return }
  trading.open()
  step_up()
}

pub fn start_fresh_day() {
  trading.start_afresh()
  step_up()
}

pub fn beg_pardon() {
  if @day_if_pardoned is none { return }
  trading.beg_pardon()
  step_up()
}

// Clears the desk for a new order, which in a day is the next customer's.
fn step_up() {
  clear_wire()
  @coins = []
  @is_racing_cashier = false
  @turn = trading.next_turn()
}

// Takes up the tab's day as a reload would, once Back or Forward has found it again. A single order
// goes on, unless the day has been opened since.
pub fn take_up(found: Found) {
  was_open = trading.is_open
  trading.take_up(found)
  if was_open or trading.is_open {
    @chosen_packet = remembered_packet() else @chosen_packet
    step_up()
  }
}

// Each tab keeps its own packet. If storage is full, a reload only goes back to an earlier one.
fn remember(chosen: Packet) {
  claim before Storage.set(area, _, _) { area == :tab }

  _ = Storage.set(:tab, "packet", chosen.name)
}

fn remembered_packet() -> Packet? { Packet.from_name(try Storage.get(:tab, "packet")) }

// Any change to the coins brings the cup back to the desk.
fn count_out(take handful: List<Coin>) {
  call_back()
  @coins = handful
}

pub fn add_coin(coin: Coin) {
  if @till.left(coin, @coins) == 0 { return }
  count_out(@coins + [coin])
  sound.clink(coin)
}

pub fn put_back(coin: Coin) {
  index = @coins.find_last_where(it => it == coin) else return
  count_out(@coins[..index] + @coins[index + 1..])
}

pub fn empty_cup() { count_out([]) }

// Finishes the count. If there's nothing to finish, or no way to, it starts from an empty cup.
pub fn make_up(metal: Metal) {
  change = @sale.change()
  topped_up = if @is_exact { none } else { @till.make_up(change, @coins, metal) }
  count_out(
    topped_up else @till.make_up(change, [], metal) else panic("every till can make its change")
  )
  sound.pour(@coins)
}

// Miss Tippet counts out her own handful, and flies as a ghost until there's another order.
pub fn ask_cashier() {
  count_out(@her_plan.coins)
  sound.pour(@coins)
  @is_racing_cashier = true
}

pub fn let_fly() {
  if @is_flying or @is_till_shut { return }
  launched = if @turn is some(turn) { turn.launch(@coins) } else { flight.launch(@sale, @coins) }
  @cup = launched else return
  note_flight()
  @ghosts = @replays
  @day_to_beat = records.best
  if @is_racing_cashier and cashier.fly(@sale, @her_plan) is some(hers) {
    @ghosts.push(Ghost { label: "T", color: "#fff", flight: hers })
  }

  @clock = 0.0
  sound.twang()
  Window.focus("stage")
  Window.scroll_into_view("shop")
}

// Brings the cup back to the desk. In a day that was her one flight, so the next customer steps up.
pub fn call_back() {
  if @cup is some(cup) and @turn is some(turn) {
    if @is_flying { trading.serve(turn.ended_by(cup)) }
    step_up()
  } else {
    clear_wire()
  }
}

fn clear_wire() {
  @cup = none
  @ghosts = []
  @clock = 0.0
}

task keep_time {
  run while @cup is some(cup) and @clock < F64(cup.ticks + settling_ticks)

  var last_frame = await Window.next_frame()
  loop {
    now = await Window.next_frame()
    @clock += min(now - last_frame, longest_frame) * F64(ticks_per_second) / 1000.0
    last_frame = now
    catch_up()
  }
}

// Steps the flight until it's level with the clock.
fn catch_up() {
  if not @is_flying { return }
  var flying = @cup else return
  seen = flying.incidents.size
  while flying.outcome() is none and F64(flying.ticks) < @clock { flying.step(controls.lean) }
  for incident in flying.incidents[seen..] {
    // A coin is booked as it falls, so that calling the cup back or reloading can't unspill it.
    if incident.what is :spilled(spill) { records.add_spill(@packet, spill) }
    sound.of_incident(incident.what)

    // A frame that would miss the lean that took a branch shows the fork's own tick instead.
    if incident.what is :forked(side) and track.leaning(flying.pose_at(@clock).angle) != side {
      @clock = F64(incident.tick)
    }
  }

  if flying.outcome() is some(ending) {
    if @turn is some(turn) {
      trading.serve(turn.ended_by(flying))
    } else {
      records.add_try(@packet, flying)
    }

    sound.of_outcome(ending)
  }

  @cup = flying
  if flying.incidents[seen..].any(it => it.what is :spilled(_)) { note_flight() }
}

fn note_flight() {
  if @unserved is some(turn) and @cup is some(cup) { trading.note_flight(turn.ended_by(cup)) }
}
