import random
import ./cashier { Plan }
import ./flying { fly_on, to_and_fro }
import ./money { price }
import ./order { Order }
import ./sample_days {
  after_asking, after_begging, after_sending, after_spilling_the_farthing, farthingless, neglect,
  serve, thrifty, turn_of,
}

const coppers = List.filled(18, Coin.penny)

test "a thrifty day wins first prize without the safe" {
  day = after_sending(thrifty)
  expect day.visits.map(it => it.time()) == [1358, 2504, 1201, 2073, 2121, 2917]
  expect day.time() == 12174 and day.prize() == :first and day.turn() is none
  expect day.books.from_safe == Till {}
  expect [day.books.with_customers, day.books.till].map(it => price(it.worth()))
    == ["9s 7¼d", "4¾d"]
}

test "asking Miss Tippet every time costs a trip to the safe, and wins second prize" {
  day = after_asking(6)
  expect day.visits[0].coins == List.filled(3, Coin.sixpence)
  expect day.visits.map(it => it.time()) == [1184, 2503, 1201, 2073, 2559, 2865]
  expect day.visits[5].fetched == [Coin.sixpence, :threepence, :farthing]
  expect day.time() == 13385 and day.prize() == :second
  expect [day.books.from_safe, day.books.with_customers, day.books.till].map(
    it => price(it.worth())
  ) == ["9¼d", "9s 7¼d", "1s 2d"]
}

test "she fetches a farthing when the change can't be made" {
  day = after_sending(farthingless)
  expect day.visits.map(it => it.time()) == [1486, 2507, 1202]
  expect turn_of(day).fetched == [Coin.farthing] and day.time_at(turn_of(day)) == 6195
  expect price(turn_of(day).books.till.worth()) == "5s 7¾d"
}

test "she goes to the safe when every handful would be late, and a late one wins no prize" {
  var day = after_sending([
    Till { pennies: 18 },
    Till { pennies: 11, halfpennies: 9 },
    Till { sixpences: 1, threepences: 1, pennies: 10 },
  ])
  expect not day.books.till.ways_to_make(97, []).is_empty()
  expect turn_of(day).fetched == List.filled(3, Coin.penny) and turn_of(day).books.till.pennies == 6

  before = day.time_at(turn_of(day))
  serve(edit day, [:shilling, :shilling, :farthing])
  expect day.visits[3].outcome == :late and day.time() == before + 2457
  while day.turn() is some(turn) { serve(edit day, turn.choice.coins) }
  expect day.is_over() and day.prize() is none
}

// Mrs Pym's coppers, swung until this many have fallen.
fn spilling(pennies: Int) -> Flight {
  var cup = turn_of(Day()).launch(coppers) else panic("that can't be launched")
  while cup.cargo.spills.size < pennies { cup.step(to_and_fro(cup)) }
  cup
}

fn three_pennies_short() -> Flight {
  route = Packet.ribbon.plan().route
  fly_on(spilling(3), cup => cashier.steer(cup, route))
}

fn after_flight(cup: Flight) -> Day {
  Day.of([turn_of(Day()).ended_by(cup)]) else panic("the flight was refused")
}

test "a customer keeps short change, and it costs twice her patience" {
  day = after_flight(three_pennies_short())
  expect day.books.with_customers == Till { pennies: 15 } and day.books.spilled.pennies == 3
  expect day.time() == 4800 and day.books.till.pennies == 24
}

test "a cup that's called back, or given up on, returns what it hasn't spilled" {
  var cup = spilling(1)
  if each(false, true) {
    cup = fly_on(cup, _ => none)
    expect cup.outcome() == :abandoned
  }

  day = after_flight(cup)
  expect day.books.till == Till { ..float, pennies: 42 - u8(cup.cargo.spills.size) }
  expect day.books.with_customers == Till {} and day.time() == 4800
  expect turn_of(day).packet == :muslin
}

test "the silver that Mrs Pym was given can't be launched again" {
  turn = turn_of(after_asking(1))
  silver: List<Coin> = [:sixpence, :sixpence, :threepence, :halfpenny]
  expect turn.packet.day_order().accepts(silver) and turn.launch(silver) is none
}

test "the prizes go up to 125 and 140 seconds" {
  (ticks, prize) = each((12500, Prize.first), (12501, :second), (14000, :second), (14001, :third))
  var visits = copy after_sending(thrifty).visits, extra = ticks - 12174
  for edit visit in visits {
    delay = min(extra, visit.packet.order().patience - visit.ticks)
    visit.ticks += delay
    extra -= delay
  }

  expect Day.of(visits)?.time() == ticks and Day.of(visits)?.prize() == prize
  expect Day.of(visits[..5]) is some(unfinished) and unfinished.prize() is none
}

test "one late or short cup costs the prize, however quick the rest were" {
  var visits = copy after_sending(thrifty).visits
  visits[2] = each(
    Visit { ..visits[2], outcome: :late, ticks: 1901 },
    Visit { ..visits[2], outcome: :short, spilled: [:penny] },
  )
  expect Day.of(visits) is some(day) and day.is_over() and day.prize() is none
}

test "a visit that couldn't have happened is refused" {
  visits = after_sending(thrifty).visits
  first = visits[0]
  wrong = each(
    Visit { ..first, packet: :muslin },
    Visit { ..first, coins: [:shilling] },
    Visit { ..first, coins: List.filled(36, Coin.halfpenny) },
    Visit { ..first, fetched: List.filled(300, Coin.shilling) },
    Visit { ..first, spilled: [:penny] },
    Visit { ..first, spilled: List.filled(300, Coin.penny), outcome: :short },
    Visit { ..first, outcome: :short },
    Visit { ..first, outcome: :late },
    Visit { ..first, outcome: :late, ticks: Int.max_value() },
    Visit { ..first, ticks: 0 },
    Visit { ..first, ticks: 2401 },
  )
  expect Day.of([first]) is not none and Day.of([wrong]) is none
  expect Day.of(visits + [first]) is none
}

test "a late cup is pardoned for 5 seconds, and the day goes on to win second prize" {
  var day = after_sending(thrifty[..3])
  before = turn_of(day)
  expect day.time() == 5063 and day.after_pardon() is none
  serve(edit day, [:shilling, :shilling, :farthing])
  expect day.visits[3].outcome == :late and day.time() == 7520

  expect day.beg_pardon() and turn_of(day) == before and day.time_at(before) == 5563
  expect [day.books.with_customers, day.books.till].map(it => price(it.worth()))
    == ["4s 4½d", "5s 7½d"]
  expect day.books.till.shillings == 2 and day.books.till.farthings == 4

  for handful in thrifty[3..] { serve(edit day, handful.coins()) }
  expect day.time() == 12674 and day.prize() == :second and day.visits[3].time() == 2073
  expect day.books == after_sending(thrifty).books
}

test "a day has one pardon, whether the next fumble is hers or another's" {
  var day = Day()
  expect day.is_fresh() and not day.beg_pardon()
  neglect(edit day, coppers)
  expect day.beg_pardon() and day.time() == 500 and day.books == Books() and not day.is_fresh()

  is_hers = each(true, false)
  if not is_hers { serve(edit day, thrifty[0].coins()) }
  neglect(edit day, thrifty[day.visits.size].coins())
  expect not day.beg_pardon() and day.time() == if is_hers { 5300 } else { 7658 }
}

test "a pardon that's let pass is still to be had, for the latest customer only" {
  var day = Day()
  neglect(edit day, coppers)
  neglect(edit day, thrifty[1].coins())
  expect day.beg_pardon() and day.time() == 5300 and turn_of(day).packet == :muslin
  expect not day.beg_pardon() and day.visits.map(it => it.outcome) == [some(Outcome.abandoned)]
}

test "a cup that was called back isn't pardoned" {
  expect after_flight(spilling(1)).after_pardon() is none
}

test "a trip to the safe stands through a pardon, and counts once" {
  var day = after_sending(farthingless)
  before = turn_of(day)
  neglect(edit day, before.choice.coins)
  expect day.time() == 10995 and day.beg_pardon() and day.time_at(turn_of(day)) == 6695
  expect turn_of(day).books == before.books and day.books.from_safe == Till { farthings: 1 }
  expect turn_of(day).fetched.is_empty()
}

test "the sixth customer can be pardoned, and her second flight is her ending" {
  var day = after_sending(thrifty[..5])
  neglect(edit day, thrifty[5].coins())
  expect day.beg_pardon() and not day.is_over() and day.time() == 9757

  var recalled = copy day
  cup = turn_of(day).launch(thrifty[5].coins()) else panic("the till has those coins again")
  expect recalled.serve(turn_of(day).ended_by(cup))
  expect recalled.time() == 16757 and recalled.is_over() and recalled.prize() is none

  serve(edit day, thrifty[5].coins())
  expect day.time() == 12674 and day.prize() == :second
}

test "a pardon takes back short change, and leaves the spills on the floor" {
  var day = after_flight(three_pennies_short())
  expect day.beg_pardon() and day.time_at(turn_of(day)) == 500
  expect day.books.till == Till { ..float, pennies: 39 } and day.books.with_customers == Till {}
  expect day.books.spilled == Till { pennies: 3 } and day.books.from_safe == Till {}
}

test "if the last farthing was spilled, Miss Tippet goes to the safe again after the pardon" {
  var day = after_spilling_the_farthing()
  expect day.beg_pardon() and day.books.till.farthings == 0
  expect turn_of(day).fetched == [Coin.farthing] and day.time_at(turn_of(day)) == 7695
  serve(edit day, turn_of(day).choice.coins)
  expect day.visits[3].outcome == :delivered and day.books.from_safe == Till { farthings: 2 }
}

test "an earlier turn is the one that its customer had, and her second if she was pardoned" {
  var day = after_spilling_the_farthing(), turns = List<Turn>()
  for served in 0..3 { turns.push(turn_of(after_sending(farthingless[..served]))) }
  if each(true, false) {
    expect day.beg_pardon() and day.earlier_turn(:mutton) is none
  } else {
    turns.push(turn_of(after_sending(farthingless)))
  }

  while day.turn() is some(turn) {
    serve(edit day, turn.choice.coins)
    turns.push(turn)
  }

  for packet in Packet.all { expect day.earlier_turn(packet) == turns[Int(packet)] }
}

test "a pardon that couldn't have been begged is refused" {
  day = after_begging(6)
  fumble = day.pardoned else panic("hers was begged")
  expect Day.of(day.visits, pardoned: fumble) == day
  expect Day.of(day.visits[..3], pardoned: fumble) == after_begging(3)
  expect Day.of(day.visits[..2], pardoned: fumble) is none

  wrong = each(
    day.visits[3],
    Visit { ..fumble, outcome: none },
    Visit { ..fumble, ticks: 1 },
    Visit { ..fumble, packet: :ribbon },
    Visit { ..fumble, fetched: [:shilling] },
    Visit { ..fumble, outcome: :short, spilled: [:penny] },
    // The Mayoress was later sent this shilling.
    Visit { ..fumble, outcome: :short, spilled: [:shilling] },
  )
  expect Day.of(day.visits, pardoned: wrong) is none
}

// A plain model of the rules. It keeps the till as a heap of coins, and never looks in the
// notebook. `times` saves flying a handful twice.
type Model { heap: List<Coin> = [], clock: Int = 0, times: Map<(Packet, List<Coin>), Int?> = Map() }

fn Model.quickest(edit self, packet: Packet) -> List<Coin>? {
  sale = Order { ..packet.order(), till: Till.of(@heap) }
  var timed = List<(Int, List<Coin>)>()
  for coins in sale.till.ways_to_make(sale.change(), []) {
    if not @times.has((packet, coins)) {
      cup = cashier.fly(sale, Plan { ..packet.plan(), coins }) else panic("the till has those")
      @times[(packet, coins)] = if cup.outcome() == :delivered { some(cup.ticks) } else { none }
    }

    if @times[(packet, coins)] is some(ticks) { timed.push((ticks, coins)) }
  }

  timed.min_by(it => (it.0, it.1.size))?.1
}

// Returns what was fetched.
fn Model.step_up(edit self, packet: Packet) -> List<Coin> {
  if @quickest(packet) is not none { return [] }
  var fetched = List<Coin>()
  for kind in Coin.all.reversed() {
    while count_of(@heap, kind) < count_of(packet.plan().coins, kind) {
      fetched.push(kind)
      @heap.push(kind)
    }
  }

  @clock += 1000
  fetched
}

fn Model.settle(edit self, cup: Flight) {
  has_arrived = cup.track.depth >= cup.order.course.length()
  for coin in cup.cargo.launched {
    _ = @heap.remove(@heap.find(coin) else panic("it's not there"))
  }

  if not has_arrived { @heap.extend(cup.cargo.aboard) }
  is_whole = has_arrived and cup.cargo.spills.is_empty()
  @clock += if is_whole { cup.ticks } else { 2 * Int(cup.order.patience) }
}

// Goes back to the heap and the clock that she stepped up to, less what has been spilled since.
fn Model.pardon(edit self, heap: [Coin], clock: Int, cup: Flight) {
  @heap = heap
  for spill in cup.cargo.spills {
    _ = @heap.remove(@heap.find(spill.coin) else panic("it's not there"))
  }

  @clock = clock + 500
}

// Swings to and fro for a while, and then calls the cup back, leaves it alone, or steers it home.
fn fly_anyhow(turn: Turn, edit dice: random.Rng) -> Flight {
  ways = turn.books.till.ways_to_make(turn.packet.order().change(), [])
  var cup = turn.launch(ways[dice.below(ways.size)]) else panic("the till has those coins")
  for _ in 0..dice.below(8) * 120 { cup.step(to_and_fro(cup)) }
  route = turn.packet.plan().route
  match dice.below(6) {
    0 => cup
    1 => fly_on(cup, _ => none)
    else => fly_on(cup, it => cashier.steer(it, route))
  }
}

// What came up in a run of days: each ending, with whether the safe was needed before it, and each
// pardoned one, with whether the safe was needed before it and after.
type Seen { endings: Set<(Outcome?, Bool)> = Set(), pardons: Set<(Outcome?, Bool, Bool)> = Set() }

fn play_two_hundred_days(seed: u64, may_beg: Bool = false) -> Seen {
  var model = Model {}, dice = random.new(seed), seen = Seen {}
  for _ in 0..200 {
    var day = Day(), has_begged = false, times: List<Int> = [0]
    model.heap = float.coins()
    model.clock = 0
    while day.turn() is some(turn) {
      packet = Packet.all[times.size - 1]
      expect turn.fetched == model.step_up(packet) and turn.choice.coins == model.quickest(packet)
      expect turn.books.till == Till.of(model.heap) and day.time_at(turn) == model.clock

      (heap, clock) = (copy model.heap, model.clock)
      cup = fly_anyhow(turn, edit dice)
      model.settle(cup)
      expect day.serve(turn.ended_by(cup))
      expect day.visits[Int(packet)].replay()
        == if cup.outcome() is none { none } else { some(cup) }
      needed_safe = not turn.fetched.is_empty()
      seen.endings.add((cup.outcome(), needed_safe))

      is_offered = not has_begged and cup.outcome() is some(:late | :short | :abandoned)
      expect (day.after_pardon() is not none) == is_offered
      if may_beg and is_offered and dice.below(3) == 0 {
        expect day.beg_pardon()
        model.pardon(heap, clock, cup)
        has_begged = true
        seen.pardons.add((cup.outcome(), needed_safe, not turn_of(day).fetched.is_empty()))
      } else {
        times.push(model.clock)
      }

      expect day.books.till == Till.of(model.heap) and day.time() == model.clock
      expect Day.of(day.visits, pardoned: day.pardoned) == day
    }

    expect List.filled_by(7, customers => day.time_after(customers)) == times
    expect json.decode<List<Visit>>(json.encode(day.visits)) == day.visits

    // The ledger's times add up to the day's.
    extras = 1000 * day.trips().size + (if has_begged { 500 } else { 0 })
    expect day.visits.sum(it => it.time()) + extras == model.clock
  }

  seen
}

test "two hundred days that are played anyhow all go as the model does" {
  set_time_limit(3m)

  // Each of the five endings came up, both after a trip to the safe and without one.
  expect play_two_hundred_days(1).endings.size == 10
}

test "two hundred days in which a pardon may be begged all go as the model does" {
  set_time_limit(3m)
  pardons = play_two_hundred_days(2, may_beg: true).pardons

  // Each fumble was pardoned, and spills called for a first trip to the safe and for a second.
  expect Set.of(pardons.map(it => it.0)).size == 3
  expect pardons.has((:short, false, true)) and pardons.has((:short, true, true))
}
