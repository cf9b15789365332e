// The earlier flights of the order in hand, which race as ghosts and go on the packet's back.
import ./art/inks
import ./art/scene { Ghost }
import ./desk
import ./records
import ./rules/cashier { Plan }
import ./rules/day { Day }
import ./rules/flight { Flight }
import ./trading
import ./wire

// This is apart from `desk.entries`, so that a spill doesn't have every try flown again.
live tries = desk.entries.tries

live from_tries = @tries.filter_map(it => {
  Ghost { label: "{it.number}", color: color_of_try(it.number), flight: try it.replay(desk.sale) }
})

// The best day's flight, and then today's once it has finished, each with its day.
live from_days: List<(Ghost, Day)> = [
  (if records.best == trading.today { none } else { records.best }, "Best", inks.gilt),
  (some(trading.today), "Now", inks.sky),
].filter_map(((day, label, color)) => {
  flown = try day?.visits.get(Int(desk.packet))?.replay()
  (Ghost { label, color, flight: flown }, try day)
})

// The latest comes last.
pub live replays = if trading.is_open { @from_days.map(it => copy it.0) } else { @from_tries }

// The flight that the packet's back advises on, and Miss Tippet's plan for the till as its customer
// found it. While there's a receipt it's that flight, even if another tab has flown since.
pub live advised: (Flight, Plan)? = if wire.has_receipt {
  wire.cup.map(it => (it, desk.her_plan))
} else if trading.is_open {
  latest_in_a_day()
} else {
  @from_tries.last().map(it => (it.flight, desk.her_plan))
}

fn latest_in_a_day() -> (Flight, Plan)? {
  (ghost, day) = try @from_days.last()
  (ghost.flight, try day.earlier_turn(desk.packet)?.plan())
}

// The ghosts that a cup would race if it were launched now.
pub fn line_up(with_cashier: Bool) -> List<Ghost> {
  var racing = copy @replays
  if with_cashier and cashier.fly(desk.sale, desk.her_plan) is some(hers) {
    racing.push(Ghost { label: "T", color: "#fff", flight: hers })
  }

  racing
}

pub fn color_of_try(number: Int) -> Literal {
  inks.of_ghost(number, @tries.last()?.number else number)
}
