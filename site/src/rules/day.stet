// A day's trading: the six orders in turn from one till, with one flight each and one pardon.
import json { Json }
import ./books { Books, float }
import ./cargo { Spill }
import ./cashier { Plan }
import ./flight { Flight, Lean, Outcome }
import ./money { Coin, count_of, worth }
import ./notebook { Choice }
import ./order { ticks_per_second }
import ./packets { Packet, Prize }
import ./till { Till }

pub const trip_ticks = 10 * ticks_per_second
pub const pardon_ticks = 5 * ticks_per_second

// How one customer was served. `fetched` came from the safe as she stepped up, and `outcome` is
// none if the cup was called back.
pub data Visit {
  packet: Packet,
  fetched: List<Coin>,
  coins: List<Coin>,
  spilled: List<Coin>,
  leans: List<Lean>,
  ticks: Int,
  outcome: Outcome?,
}

pub Visit is Json

fn Visit.has_arrived(self) -> Bool { @outcome is some(:delivered | :late | :short) }

// What her flight adds to the day's time.
pub fn Visit.time(self) -> Int {
  // Spilling, giving up or calling back is never quicker than a cup that arrives whole.
  claim if @is_sound() { 0 < result <= 2 * @packet.order().patience }
  claim if @is_sound() and not @spilled.is_empty() { result == 2 * @packet.order().patience }

  if @outcome is some(:delivered | :late) { @ticks } else { 2 * Int(@packet.order().patience) }
}

fn time_to_fetch(coins: [Coin]) -> Int {
  if coins.is_empty() { 0 } else { trip_ticks }
}

// It's none if the cup was called back.
pub fn Visit.replay(self) -> Flight? {
  if @outcome is none { none } else { flight.replay(@packet.day_order(), @coins, @leans) }
}

// A save that was edited may have an ending that doesn't go with its time or its spills.
fn Visit.is_sound(self) -> Bool {
  patience = Int(@packet.order().patience)
  match @outcome {
    some(:delivered) => @spilled.is_empty() and 0 < @ticks <= patience
    some(:late) => @spilled.is_empty() and patience < @ticks <= 2 * patience
    some(:short) => not @spilled.is_empty()
    some(:abandoned) | none => true
  }
}

// One flight of the day, which is either its customer's ending or the fumble that she pardoned.
type Attempt { visit: read Visit, is_pardoned: Bool }

spec fn visits_among(attempts: [Attempt], is_pardoned: Bool) -> [Visit] {
  attempts.flat_map(it => if it.is_pardoned == is_pardoned { [it.visit] } else { [] })
}

// All of a day's flights as they were flown. The fumble comes just before its customer's second
// flight, or last if she's still waiting for that.
fn in_order(visits: [Visit], pardoned: read Visit?) -> List<Attempt> {
  claim visits_among(result, false) == visits and visits_among(result, true).last() == pardoned

  var attempts = visits.map(it => Attempt { visit: it, is_pardoned: false })
  if pardoned is some(fumble) {
    place = visits.find_where(it => it.packet == fumble.packet) else visits.size
    attempts.insert(place, Attempt { visit: fumble, is_pardoned: true })
  }

  attempts
}

// What a flight adds to the day's time, with the trip to the safe that was made for it.
fn time_of(visit: Visit, is_pardoned: Bool = false) -> Int {
  time_to_fetch(visit.fetched) + (if is_pardoned { pardon_ticks } else { visit.time() })
}

// A customer at the counter, before any coin is counted out for her. `choice` is Miss Tippet's.
pub type Turn {
  pub readonly packet: Packet,
  pub readonly fetched: List<Coin>,
  pub readonly books: Books,
  pub readonly choice: Choice,
}
  // The order can be delivered in time with a handful from the till.
  claim @choice.packet == @packet and @books.till.can_supply(@choice.coins)
  claim is_at_rest(@books)

// The cup is empty, and the till has no more of any coin than it opened with.
spec fn is_at_rest(books: Books) -> Bool {
  every kind: Coin {
    books.cup.stock(kind) == 0 and books.till.stock(kind) <= float.stock(kind)
  }
}

// How Miss Tippet would fill the order from this till.
pub fn Turn.plan(self) -> Plan { Plan { ..@packet.plan(), coins: @choice.coins } }

pub fn Turn.launch(self, coins: [Coin]) -> Flight? {
  // Only exact change that the day's till holds can be launched, and any such change can.
  spec sale = @packet.order()
  claim (result is not none)
    == (sale.bill + worth(coins) == sale.paid and @books.till.can_supply(coins))
  claim if result is some(cup) {
    identical(cup.order, @packet.day_order()) and cup.cargo.launched == coins
  }

  if not @books.till.can_supply(coins) { return none }
  flight.launch(@packet.day_order(), coins)
}

// The books while these coins are being counted, or flown.
pub fn Turn.books_with(self, coins: [Coin], spills: [Spill]) -> Books {
  claim every kind: Coin {
    result.till.stock(kind) == @books.till.stock(kind) - count_of(coins, kind)
      and result.cup.stock(kind) == count_of(coins, kind) - spills.count(it => it.coin == kind)
  }

  var now = copy @books
  now.count_out(coins)
  now.spill(spills.map(it => it.coin))
  now
}

// A cup that's still flying counts as called back.
pub fn Turn.ended_by(self, cup: Flight) -> Visit {
  Visit {
    packet: @packet,
    fetched: @fetched,
    coins: cup.cargo.launched,
    spilled: cup.cargo.spills.map(it => it.coin),
    leans: cup.leans,
    ticks: cup.ticks,
    outcome: cup.outcome(),
  }
}

// The day as its latest flight or pardon left it. `pardoned` is the fumbled flight, which is no
// longer among the visits. Only its spills and its trip to the safe still count.
pub type Day {
  pub readonly visits: List<Visit> = [],
  pub readonly pardoned: Visit? = none,
  pub readonly books: Books = Books(),
}
  // The customers are served in turn, once each.
  claim @visits.size <= Packet.all.size
  claim every index, visit in @visits { visit.packet == Packet.all[index] }
  // Each ending goes with its time and its spills.
  claim every visit in @visits { visit.is_sound() }
  // The ledger's lines add up to its totals.
  claim every kind: Coin {
    @books.from_safe.stock(kind)
      == @visits.sum(it => count_of(it.fetched, kind)) + count_of(@pardoned?.fetched else [], kind)
  }
  claim every kind: Coin {
    @books.with_customers.stock(kind) == @visits.sum(it => kept_by(it, kind))
  }
  claim every kind: Coin {
    @books.spilled.stock(kind)
      == @visits.sum(it => count_of(it.spilled, kind)) + count_of(@pardoned?.spilled else [], kind)
  }
  claim is_at_rest(@books)
  // A day has one pardon. Nothing gives it back, or moves it to another flight.
  claim every method { old @pardoned is none or @pardoned == old @pardoned }
  // It was for a flight that ended badly, to a customer who had stepped up.
  claim if @pardoned is some(fumble) {
    fumble.outcome is some(:late | :short | :abandoned) and Int(fumble.packet) <= @visits.size
  }
  // Nothing picks a spilled coin up.
  claim every method {
    every kind: Coin { @books.spilled.stock(kind) >= old @books.spilled.stock(kind) }
  }
  // While the pardon is to be had, the till has room for what the latest customer kept.
  claim if @pardoned is none and @visits.last() is some(visit) {
    every kind: Coin {
      0 <= kept_by(visit, kind) <= float.stock(kind) - @books.till.stock(kind)
    }
  }

// A customer keeps what reaches her, and nothing if she gave up or the cup was called back.
spec fn kept_by(visit: Visit, kind: Coin) -> Int {
  if visit.outcome is none or visit.outcome == :abandoned { return 0 }
  count_of(visit.coins, kind) - count_of(visit.spilled, kind)
}

pub fn Day.new() -> Day { Day {} }

// Reads a day back from the two parts that are saved. It's none unless a day could have gone that
// way.
pub fn Day.of(visits: [Visit], pardoned: Visit? = none) -> Day? {
  claim if result is some(day) { day.visits == visits and day.pardoned == pardoned }

  Day.after(in_order(visits, pardoned))
}

fn Day.after(attempts: [Attempt]) -> Day? {
  claim if result is some(day) {
    day.visits == visits_among(attempts, false)
      and day.pardoned == visits_among(attempts, true).last()
  }

  var day = Day()
  for attempt in attempts {
    if not day.serve(attempt.visit) { return none }
    if attempt.is_pardoned and not day.beg_pardon() { return none }
  }

  day
}

fn Day.attempts(self) -> List<Attempt> { in_order(@visits, @pardoned) }

// Nothing has flown.
pub fn Day.is_fresh(self) -> Bool { @visits.is_empty() and @pardoned is none }

pub fn Day.is_over(self) -> Bool { @visits.size == Packet.all.size }

// The coins of Miss Tippet's usual handful that the till hasn't got.
fn lacking(packet: Packet, till: Till) -> List<Coin> {
  claim every kind: Coin {
    count_of(result, kind)
      == max(count_of(notebook.usual(packet).coins, kind) - till.stock(kind), 0)
  }

  Till.of(notebook.usual(packet).coins).beyond(till).coins()
}

// The next customer steps up, and Miss Tippet goes to the safe if she has to.
pub fn Day.turn(self) -> Turn? {
  claim (result is none) == (@visits.size == 6)
  claim if result is some(turn) {
    turn.packet == Packet.all[@visits.size] and every kind: Coin {
      turn.books.till.stock(kind) == @books.till.stock(kind) + count_of(turn.fetched, kind)
    }
  }

  // She brings nothing, or just what the till lacks of her usual handful.
  claim if result is some(turn) and not turn.fetched.is_empty() {
    every kind: Coin {
      count_of(turn.fetched, kind)
        == max(count_of(notebook.usual(turn.packet).coins, kind) - @books.till.stock(kind), 0)
    }
  }

  packet = try Packet.all.get(@visits.size)
  if notebook.quickest(packet, @books.till) is some(choice) {
    return Turn { packet, fetched: [], books: @books, choice }
  }

  fetched = lacking(packet, @books.till)
  var topped_up = copy @books
  topped_up.fetch(fetched)

  prove is_at_rest(topped_up)

  // The notebook has her usual handful, but that isn't left to it.
  choice = notebook.quickest(packet, topped_up.till) else notebook.usual(packet)
  Turn { packet, fetched, books: topped_up, choice }
}

// The turn of a customer who has been served. After a pardon, it's her second.
pub fn Day.earlier_turn(self, packet: Packet) -> Turn? {
  attempts = @attempts()
  place = try attempts.find_where(it => it.visit.packet == packet and not it.is_pardoned)
  Day.after(attempts[..place])?.turn()
}

// Books the next customer's visit. It returns false if that couldn't have happened.
pub fn Day.serve(edit self, visit: Visit) -> Bool {
  claim if result { @visits == old @visits + [visit] } else { identical(self, old self) }

  // The till is down by just what she kept and what was spilled.
  claim if result {
    every kind: Coin {
      @books.till.stock(kind) + kept_by(visit, kind) + count_of(visit.spilled, kind)
        == old @books.till.stock(kind) + count_of(visit.fetched, kind)
    }
  }

  // Even in a day that was read from a save, nobody was sent coins that the till hadn't got.
  claim if result {
    visit.packet.order().bill + worth(visit.coins) == visit.packet.order().paid
      and every kind: Coin {
        count_of(visit.coins, kind) <= old @books.till.stock(kind) + count_of(visit.fetched, kind)
      }
  }

  if Packet.all.get(@visits.size) != visit.packet or not visit.is_sound() { return false }
  if not visit.fetched.is_empty() and visit.fetched != lacking(visit.packet, @books.till) {
    return false
  }

  var after = copy @books
  after.fetch(visit.fetched)
  if worth(visit.coins) != visit.packet.order().change() or not after.till.can_supply(visit.coins) {
    return false
  }

  after.count_out(visit.coins)
  if not after.cup.can_supply(visit.spilled) { return false }
  after.spill(visit.spilled)
  if visit.has_arrived() { after.hand_over() } else { after.take_back() }
  prove every kind: Coin {
    after.with_customers.stock(kind) == @books.with_customers.stock(kind) + kept_by(visit, kind)
      and after.spilled.stock(kind) == @books.spilled.stock(kind) + count_of(visit.spilled, kind)
  }

  @books = after
  @visits.push(visit)
  true
}

// Takes back the latest flight, so that its customer steps up again. What it spilled stays on the
// floor. It returns false if there's no pardon to be had.
pub fn Day.beg_pardon(edit self) -> Bool {
  spec latest = old @visits.last()
  claim result == (old @pardoned is none and latest?.outcome is some(:late | :short | :abandoned))
  claim if not result { identical(self, old self) }

  // She gives back what she kept, and no other coin moves.
  claim if result and latest is some(visit) {
    every kind: Coin {
      @books.till.stock(kind) == old @books.till.stock(kind) + kept_by(visit, kind)
        and @books.with_customers.stock(kind)
          == old @books.with_customers.stock(kind) - kept_by(visit, kind)
    }
  }

  // Only her flight is taken back, and 5 seconds take the place of its time.
  claim if result and latest is some(visit) {
    @pardoned == visit
      and @visits + [visit] == old @visits
      and @time() == old @time() - visit.time() + 500
  }

  fumble = copy @visits.last() else return false
  if @pardoned is not none or fumble.outcome is none | some(:delivered) { return false }

  if fumble.has_arrived() {
    @books.refund(Till.of(fumble.coins).beyond(Till.of(fumble.spilled)))
  }

  @pardoned = @visits.pop()
  true
}

// A pardon puts the till back as she found it, but for what was spilled.
pub proof fn puts_the_till_back(day: Day, visit: Visit) {
  claim if pardoned_after(day, visit) is some(after) {
    every kind: Coin {
      after.books.till.stock(kind)
          == day.books.till.stock(kind)
            + count_of(visit.fetched, kind)
            - count_of(visit.spilled, kind)
        and after.books.with_customers.stock(kind) == day.books.with_customers.stock(kind)
    }
  }
}

spec fn pardoned_after(day: Day, visit: Visit) -> Day? {
  var served = day
  is_booked = served.serve(visit)
  if is_booked { served.after_pardon() } else { none }
}

// The day as a pardon would leave it, if one can be begged.
pub fn Day.after_pardon(self) -> Day? {
  var after = copy self
  if after.beg_pardon() { after } else { none }
}

// The flights that Miss Tippet went to the safe for, in turn, including one that was pardoned.
pub fn Day.trips(self) -> List<Visit> {
  @attempts().filter(it => not it.visit.fetched.is_empty()).map(it => copy it.visit)
}

// What each trip to the safe has brought for this customer, before her pardon and since.
pub fn Day.fetched_for(self, turn: Turn) -> List<List<Coin>> {
  earlier = @attempts().filter(it => it.is_pardoned and it.visit.packet == turn.packet)
  (earlier.map(it => copy it.visit.fetched) + [turn.fetched]).filter(it => not it.is_empty())
}

// The day's time as this many customers had left. A pardon counts with its own customer.
pub fn Day.time_after(self, customers: Size) -> Int {
  so_far = @attempts().filter(it => Int(it.visit.packet) < customers)
  so_far.sum(it => time_of(it.visit, is_pardoned: it.is_pardoned))
}

pub fn Day.time(self) -> Int {
  @visits.sum(it => time_of(it)) + (@pardoned.map(it => time_of(it, is_pardoned: true)) else 0)
}

pub fn Day.time_at(self, turn: Turn) -> Int { @time() + time_to_fetch(turn.fetched) }

// The slowest day that wins each of the first two prizes.
pub const first_prize_ticks = 125 * ticks_per_second
pub const second_prize_ticks = 140 * ticks_per_second

pub fn Day.prize(self) -> Prize? {
  claim (result is not none)
    == (@visits.size == 6 and every visit in @visits { visit.outcome == :delivered })
  claim if result is some(prize) {
    (prize == :first) == (@time() <= 12500) and (prize == :third) == (@time() > 14000)
  }

  if not @is_over() or @visits.any(it => it.outcome != :delivered) { return none }
  if @time() <= first_prize_ticks { return :first }
  if @time() <= second_prize_ticks { :second } else { :third }
}
