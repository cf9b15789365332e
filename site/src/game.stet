// The order in hand, the coins that are counted out for it, and the flight.
import ./art/inks
import ./art/scene { Ghost, Scene }
import ./art/spills
import ./controls
import ./records
import ./rules/cashier
import ./rules/flight { Flight }
import ./rules/money { Coin }
import ./rules/order { ticks_per_second }
import ./rules/packets { Packet }
import ./rules/till { Metal }
import ./rules/track
import ./sound

// The clock runs on for this many ticks after a flight, so that the cup can come to rest.
const settling_ticks = 300

// A hidden tab gets no frames. Counting a long gap as this many milliseconds pauses the flight.
const longest_frame = 100.0

pub var packet = remembered_packet() else Packet.ribbon
pub var coins: List<Coin> = []
pub var cup: Flight? = none
pub var is_racing_cashier = false

// These are fixed at the launch, so that a flight doesn't meet its own ghost as it ends.
var ghosts: List<Ghost> = []

// The ticks since the launch, with their fraction.
var clock = 0.0

pub live sale = @packet.order()
pub live entries = records.of(@packet)
pub live is_exact = @sale.accepts(@coins)
pub live outcome = @cup?.outcome()
pub live is_flying = @cup is not none and @outcome is none

// The cup on the wire is for the packet in hand, and was launched with the coins that were counted.
tested claim if @cup is some(cup) { cup.order == @sale and cup.cargo.launched == @coins }

// Whatever it has spilled is already on this packet's floor.
tested claim if @cup is some(cup) { cup.cargo.spills.all(spill => @entries.floor.has(spill)) }

// This is apart from `entries`, so that a spill doesn't have every try flown again.
live tries = @entries.tries

pub live replays = @tries.filter_map(it => {
  Ghost { label: "{it.number}", color: color_of_try(it.number), flight: try it.replay(@sale) }
})

pub fn color_of_try(number: Int) -> Literal {
  inks.of_ghost(number, @tries.last()?.number else number)
}

// These are apart from `picture`, so that the floor isn't gathered again for each frame.
live falls: List<spills.Fall> = if @cup is some(cup) { spills.falls(cup, @clock) } else { [] }
live heaps = spills.landed(@entries.floor, @falls)

pub live picture = Scene {
  packet: @packet,
  course: @sale.course,
  coins: @cup?.cargo.aboard else @coins,
  flight: @cup,
  tick: @clock,
  ghosts: @ghosts,
  floor: @heaps,
}

pub fn choose(chosen: Packet) {
  if chosen == @packet { return }
  empty_cup()
  @packet = chosen
  @is_racing_cashier = false
  remember(chosen)
}

// Each tab keeps its own packet. If storage is full, a reload only goes back to an earlier one.
pub fn remember(chosen: Packet) {
  claim before Storage.set(area, _, _) { area == :tab }

  _ = Storage.set(:tab, "packet", chosen.name)
}

fn remembered_packet() -> Packet? { Packet.from_name(try Storage.get(:tab, "packet")) }

// Any change to the coins brings the cup back to the desk.
fn count_out(take handful: List<Coin>) {
  call_back()
  @coins = handful
}

pub fn add_coin(coin: Coin) {
  if @sale.till.left(coin, @coins) == 0 { return }
  count_out(@coins + [coin])
  sound.clink(coin)
}

pub fn put_back(coin: Coin) {
  index = @coins.find_last_where(it => it == coin) else return
  count_out(@coins[..index] + @coins[index + 1..])
}

pub fn empty_cup() { count_out([]) }

// Finishes the count. If there's nothing to finish, or no way to, it starts from an empty cup.
pub fn make_up(metal: Metal) {
  (till, change) = (@sale.till, @sale.change())
  topped_up = if @is_exact { none } else { till.make_up(change, @coins, metal) }
  count_out(
    topped_up else till.make_up(change, [], metal) else panic("every till can make its change")
  )
  sound.pour(@coins)
}

// Miss Tippet counts out her own handful, and flies as a ghost until another packet is chosen.
pub fn ask_cashier() {
  count_out(@packet.plan().coins)
  sound.pour(@coins)
  @is_racing_cashier = true
}

pub fn let_fly() {
  if @is_flying { return }
  @cup = flight.launch(@sale, @coins) else return
  @ghosts = @replays
  if @is_racing_cashier and cashier.fly(@sale, @packet.plan()) is some(hers) {
    @ghosts.push(Ghost { label: "T", color: "#fff", flight: hers })
  }

  @clock = 0.0
  sound.twang()
  Window.focus("stage")
  Window.scroll_into_view("shop")
}

// Brings the cup back to the desk.
pub fn call_back() {
  @cup = none
  @ghosts = []
  @clock = 0.0
}

task keep_time {
  run while @cup is some(cup) and @clock < F64(cup.ticks + settling_ticks)

  var last_frame = await Window.next_frame()
  loop {
    now = await Window.next_frame()
    @clock += min(now - last_frame, longest_frame) * F64(ticks_per_second) / 1000.0
    last_frame = now
    catch_up()
  }
}

// Steps the flight until it's level with the clock.
fn catch_up() {
  if not @is_flying { return }
  var flying = @cup else return
  seen = flying.incidents.size
  while flying.outcome() is none and F64(flying.ticks) < @clock { flying.step(controls.lean) }
  for incident in flying.incidents[seen..] {
    // A coin is booked as it falls, so that calling the cup back or reloading can't unspill it.
    if incident.what is :spilled(spill) { records.add_spill(@packet, spill) }
    sound.of_incident(incident.what)

    // A frame that would miss the lean that took a branch shows the fork's own tick instead.
    if incident.what is :forked(side) and track.leaning(flying.pose_at(@clock).angle) != side {
      @clock = F64(incident.tick)
    }
  }

  if flying.outcome() is some(ending) {
    records.add_try(@packet, flying)
    sound.of_outcome(ending)
  }

  @cup = flying
}
