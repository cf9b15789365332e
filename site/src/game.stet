// The order in hand, the coins that are counted out for it, and the flight.
import ./desk
import ./ghosts
import ./rules/books { Books }
import ./rules/flight
import ./rules/money { Coin }
import ./rules/packets { Packet }
import ./rules/till { Metal }
import ./sound
import ./tab_day { Found }
import ./trading
import ./wire

pub var coins: List<Coin> = []
pub var is_racing_cashier = false

pub live is_exact = desk.sale.accepts(@coins)

// Where the day's coins are at this moment.
pub live day_books: Books = if trading.phase is :serving(turn) {
  turn.books_with(@coins, wire.cup?.cargo.spills else [])
} else {
  trading.today.books
}

// The cup on the wire is for the packet in hand, and was launched with the coins that were counted.
tested claim if wire.cup is some(cup) { cup.order == desk.sale and cup.cargo.launched == @coins }

// Whatever it has spilled is already on this packet's floor.
tested claim if wire.cup is some(cup) {
  cup.cargo.spills.all(spill => desk.entries.floor.has(spill))
}

// In a day, the coins that are counted or flying came from the till as the day has left it.
tested claim if trading.phase is :serving(turn) {
  trading.today.turn() == turn and desk.till.can_supply(@coins)
}

pub fn choose(packet: Packet) {
  if packet == desk.packet and not trading.is_open { return }
  call_back()
  clear_desk()
  trading.set_aside()
  desk.choose(packet)
}

pub fn open_day() {
  if trading.is_open { return }
  clear_desk()
  trading.open()
}

pub fn start_fresh_day() {
  clear_desk()
  trading.start_afresh()
}

pub fn beg_pardon() {
  if trading.day_if_pardoned is none { return }
  clear_desk()
  trading.beg_pardon()
}

// Takes up the tab's day as a reload would, once Back or Forward has found it again. A single order
// goes on, unless the day has been opened since.
pub fn take_up(found: Found) {
  if trading.is_open or found.is_open {
    clear_desk()
    desk.choose_as_remembered()
  }

  trading.take_up(found)
}

// Makes ready for another order.
fn clear_desk() {
  wire.clear()
  @coins = []
  @is_racing_cashier = false
}

// Any change to the coins brings the cup back to the desk.
fn count_out(take handful: List<Coin>) {
  call_back()
  @coins = handful
}

pub fn add_coin(coin: Coin) {
  if desk.till.left(coin, @coins) == 0 { return }
  count_out(@coins + [coin])
  sound.clink(coin)
}

pub fn put_back(coin: Coin) {
  index = @coins.find_last_where(it => it == coin) else return
  count_out(@coins[..index] + @coins[index + 1..])
}

pub fn empty_cup() { count_out([]) }

// Finishes the count. If there's nothing to finish, or no way to, it starts from an empty cup.
pub fn make_up(metal: Metal) {
  change = desk.sale.change()
  topped_up = if @is_exact { none } else { desk.till.make_up(change, @coins, metal) }
  count_out(
    topped_up else desk.till.make_up(change, [], metal) else panic("every till can make its change")
  )
  sound.pour(@coins)
}

// Miss Tippet counts out her own handful, and flies as a ghost until there's another order.
pub fn ask_cashier() {
  count_out(desk.her_plan.coins)
  sound.pour(@coins)
  @is_racing_cashier = true
}

pub fn let_fly() {
  if wire.is_flying or trading.is_till_shut { return }
  launched = if trading.phase is :serving(turn) {
    turn.launch(@coins)
  } else {
    flight.launch(desk.sale, @coins)
  }

  cup = launched else return
  trading.note_launch(cup)
  wire.launch(cup, ghosts.line_up(@is_racing_cashier))
  Window.focus("stage")
  Window.scroll_into_view("shop")
}

// Brings the cup back to the desk. In a day that was her one flight, so the next customer steps up.
pub fn call_back() {
  if trading.is_open and wire.cup is some(cup) {
    if wire.is_flying { trading.serve(cup) }
    clear_desk()
    trading.call_next()
  } else {
    wire.clear()
  }
}
