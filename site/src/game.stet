// The moves that take the game from one order, flight or receipt to the next. Each keeps the desk,
// the count, the wire and the day in step.
import ./counting
import ./desk
import ./ghosts
import ./rules/flight
import ./rules/packets { Packet }
import ./tab_day { Found }
import ./trading
import ./wire

// The cup on the wire is for the packet in hand, and was launched with the coins that were counted.
tested claim if wire.cup is some(cup) {
  cup.order == desk.sale and cup.cargo.launched == counting.coins
}

// Whatever it has spilled is already on this packet's floor.
tested claim if wire.cup is some(cup) {
  cup.cargo.spills.all(spill => desk.entries.floor.has(spill))
}

// In a day, the coins that are counted or flying came from the till as the day has left it.
tested claim if trading.phase is :serving(turn) {
  trading.today.turn() == turn and desk.till.can_supply(counting.coins)
}

pub fn choose(packet: Packet) {
  if packet == desk.packet and not trading.is_open { return }
  call_back()
  clear_desk()
  trading.set_aside()
  desk.choose(packet)
}

pub fn open_day() {
  if trading.is_open { return }
  clear_desk()
  trading.open()
}

pub fn start_fresh_day() {
  clear_desk()
  trading.start_afresh()
}

pub fn beg_pardon() {
  if trading.day_if_pardoned is none { return }
  clear_desk()
  trading.beg_pardon()
}

// Takes up the tab's day as a reload would, once Back or Forward has found it again. A single order
// goes on, unless the day has been opened since.
pub fn take_up(found: Found) {
  if trading.is_open or found.is_open {
    clear_desk()
    desk.choose_as_remembered()
  }

  trading.take_up(found)
}

pub fn let_fly() {
  if wire.is_flying or trading.is_till_shut { return }
  launched = if trading.phase is :serving(turn) {
    turn.launch(counting.coins)
  } else {
    flight.launch(desk.sale, counting.coins)
  }

  cup = launched else return
  trading.note_launch(cup)
  wire.launch(cup, ghosts.line_up(counting.has_asked_cashier))
  Window.focus("stage")
  Window.scroll_into_view("shop")
}

// Brings back a cup that's flying. In a day that was her one flight, and it has no receipt.
pub fn call_back() {
  if not wire.is_flying { return }
  if trading.is_open and wire.cup is some(cup) { trading.serve(cup) }
  move_on()
}

pub fn put_receipt_away() {
  if wire.has_receipt { move_on() }
}

// A single order keeps its count for another try. In a day, the next customer steps up.
fn move_on() {
  if trading.is_open {
    clear_desk()
    trading.call_next()
  } else {
    wire.clear()
  }
}

// Makes ready for another order.
fn clear_desk() {
  wire.clear()
  counting.start_over()
}
