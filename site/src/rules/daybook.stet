// What's remembered of each order: the tries that race as ghosts, and the coins on the floor.
import json { Json }
import ./cargo { Spill }
import ./flight { Flight, Lean, Outcome }
import ./money { Coin }
import ./order { Order }
import ./packets { Packet }

const most_tries = 5

// A finished flight. Its coins and leans are enough to fly it again exactly.
pub data Try { number: Int, coins: List<Coin>, leans: List<Lean>, ticks: Int, outcome: Outcome }
pub Try is Json

// It's none if the coins aren't the order's change.
pub fn Try.replay(self, order: Order) -> Flight? {
  claim terminates
  claim never panics
  claim if result is some(ghost) {
    identical(ghost.order, order) and ghost.cargo.launched == @coins
  }

  flight.replay(order, @coins, @leans)
}

// One order's page of the daybook. The tries are oldest first.
pub type Entries { pub readonly tries: List<Try> = [], pub readonly floor: List<Spill> = [] }
  // No coin leaves the floor, and a player's best time never gets worse.
  claim every method {
    (old @floor).size <= @floor.size and identical(@floor[..(old @floor).size], old @floor)
  }
  claim every method {
    every earlier in old @tries {
      if earlier.outcome == :delivered {
        any kept in @tries { kept.outcome == :delivered and kept.ticks <= earlier.ticks }
      }
    }
  }

pub fn Entries.new() -> Entries { Entries {} }

spec fn is_unbeaten(one: Try, tries: [Try]) -> Bool {
  one.outcome == :delivered
    and every other in tries { other.outcome != :delivered or one.ticks <= other.ticks }
}

// The quickest try that was delivered whole and in time.
pub fn Entries.best(self) -> Try? {
  claim (result is none) == every it in @tries { it.outcome != :delivered }
  claim if result is some(best) { @tries.has(best) and is_unbeaten(best, @tries) }

  @tries.filter(it => it.outcome == :delivered).min_by(it => it.ticks)
}

// Five tries are kept: the best, and the latest others. A tie goes to the older try.
spec fn kept_beside(latest: Try, earlier: [Try]) -> [Try] {
  if earlier.size < 5 { return earlier }
  if is_unbeaten(earlier[0], earlier + [latest]) {
    [earlier[0]] + earlier[2..]
  } else {
    earlier[1..]
  }
}

// The next try on this page. It's none until the flight is over.
pub fn Entries.try_of(self, cup: Flight) -> Try? {
  claim never panics
  claim (result is none) == (cup.outcome() is none)
  claim if result is some(latest) {
    (latest.coins, latest.leans) == (cup.cargo.launched, cup.leans)
      and latest.ticks == cup.ticks
      and cup.outcome() == latest.outcome
  }

  Try {
    number: @next_number(),
    coins: cup.cargo.launched,
    leans: cup.leans,
    ticks: cup.ticks,
    outcome: try cup.outcome(),
  }
}

fn Entries.next_number(self) -> Int { @tries.last()?.number.checked_add(1) else 1 }

// To make room, this forgets the oldest try that isn't the best.
fn Entries.add_try(edit self, tried: Try) {
  claim never panics
  claim identical(@floor, old @floor)
  claim @tries.last() is some(latest)
    and latest == Try { ..tried, number: latest.number }
    and @tries == kept_beside(latest, old @tries) + [latest]

  // Tabs that can't see each other's tries pick the same number, and the later try moves up.
  @tries.push(Try { ..tried, number: max(tried.number, @next_number()) })
  if @tries.size > most_tries {
    _ = @tries.remove(if @best() == @tries[0] { 1 } else { 0 })
  }
}

// Nothing else writes to the floor, so a coin that lands there stays.
fn Entries.add_spill(edit self, spill: Spill) {
  claim identical(@floor, old @floor + [spill])
  claim @tries == old @tries

  @floor.push(spill)
}

pub type Note = tried(Try) | spilled(Spill)
pub Note is Json

// One try or spill, which is saved by itself and never changed. `time` is in milliseconds.
pub data Line { packet: Packet, time: Int, note: Note }
pub Line is Json

// A save that was edited may have a try that nobody could have flown.
pub fn Line.is_sound(self) -> Bool {
  :tried(tried) = @note else return true
  tried.ticks > 0 and @packet.order().accepts(tried.coins)
}

// Every tab sorts the lines alike, whatever order they reached it in.
pub fn oldest_first(lines: Map<Text, Line>) -> List<Line> {
  claim is_permutation(result, lines.values())

  var keyed = lines.map((key, line) => (place_of(key, line), copy line))
  keyed.sort_with((a, b) => a.0 < b.0)
  keyed.map(it => it.1)
}

fn place_of(key: Str, line: Line) -> (Int, Int, Text) {
  (line.time, if line.note is :tried(tried) { tried.number } else { 0 }, key)
}

spec fn spills_at(packet: Packet, lines: [Line]) -> [Spill] {
  lines.flat_map(it => if it.packet == packet and it.note is :spilled(spill) {
    [spill]
  } else {
    []
  })
}

// One order's page, from every order's lines, which come oldest first.
pub fn page(packet: Packet, lines: [Line]) -> Entries {
  // Each coin is on its own order's floor, just once.
  claim identical(result.floor, spills_at(packet, lines))

  // Whichever tab flew the best try, its time is on the page.
  claim every line in lines { is_matched(line, packet, result.tries) }

  // No try is listed that couldn't have been flown.
  claim every kept in result.tries { could_be_flown(kept, packet) }

  var entries = Entries()
  for line in lines {
    if line.packet != packet or not line.is_sound() { continue }
    match line.note {
      :tried(tried) => entries.add_try(tried)
      :spilled(spill) => entries.add_spill(spill)
    }
  }

  entries
}

spec fn could_be_flown(tried: Try, packet: Packet) -> Bool {
  tried.ticks > 0 and flight.launch(packet.order(), tried.coins) is not none
}

// If the line is a sound delivery of this order, one of the tries is as quick.
spec fn is_matched(line: Line, packet: Packet, tries: [Try]) -> Bool {
  :tried(tried) = line.note else return true
  line.packet != packet
    or tried.outcome != :delivered
    or not could_be_flown(tried, packet)
    or any kept in tries { kept.outcome == :delivered and kept.ticks <= tried.ticks }
}
