import ./course { Side }
import ./flying { dawdling, fly, fly_made_up, pressing }
import ./till

// Miss Tippet's flight, if she dawdles for this many ticks first.
fn after_dawdling(ticks: Int) -> Flight {
  plan = Packet.ribbon.plan()
  fly(Packet.ribbon.order(), plan.coins, it => dawdling(it, ticks, plan.route))
}

fn Entries.book(edit self, cup: Flight) { @add_try(@try_of(cup) else panic("it isn't over")) }

test "the best try outlasts newer ones, until it's beaten" {
  var entries = Entries()
  for ticks in [400, 300, 500, 5000, 2000, 600, 700] { entries.book(after_dawdling(ticks)) }
  expect entries.tries.map(it => it.number) == [2, 4, 5, 6, 7] and entries.best()?.number == 2
  entries.book(after_dawdling(0))
  expect entries.tries.map(it => it.number) == [4, 5, 6, 7, 8] and entries.best()?.number == 8
}

test "the best try is kept even if an edited save gives another try its number" {
  slow = Try { number: 1, coins: [], leans: [], ticks: 2000, outcome: :delivered }
  var entries = Entries { tries: [slow, Try { ..slow, ticks: 1200 }, slow, slow, slow] }
  entries.book(after_dawdling(400))
  expect entries.best()?.ticks == 1200
}

test "a try can be booked after an edited save has used up the numbers" {
  last = Try { number: Int.max_value(), coins: [], leans: [], ticks: 2000, outcome: :delivered }
  var entries = Entries { tries: [last] }
  entries.book(after_dawdling(0))
  expect entries.tries.map(it => it.number) == [last.number, 1]
}

// With so few kinds of try, there are often ties, and often none that's delivered.
type Effort = brisk | slow | late | abandoned

test "after any run of tries, the best is kept with the latest others, five in all" (
  efforts: List<Effort>,
) {
  flights = [0, 400, 2000, 5000].map(after_dawdling)
  var entries = Entries()
  for index, effort in efforts {
    entries.book(flights[Int(effort)])
    so_far = efforts[..index + 1]
    quickest = if so_far.has(:brisk) { Effort.brisk } else { Effort.slow }
    best = so_far.find(quickest).map(at => at + 1)
    var numbers = List.filled_by(so_far.size, at => at + 1)
    numbers.sort_by(number => (best != number, -number))
    numbers.truncate(5)
    expect entries.tries.map(it => it.number) == numbers.sorted()
    expect entries.best()?.number == best
  }
}

test "whatever numbers and times other tabs gave, all agree on the tries, and keep the best" (
  flown: List<(Bool, u8, u8)>,
) {
  coins = Packet.ribbon.plan().coins
  var keyed = List<(Text, Line)>()
  for key, (is_later, number, delay) in flown {
    tried = Try { number, coins, leans: [], ticks: 1200 + Int(delay), outcome: :delivered }
    time = if is_later { 1 } else { 0 }
    keyed.push(("{key}", Line { packet: :ribbon, time, note: :tried(tried) }))
  }

  entries = page(:ribbon, oldest_first(Map.of(keyed, it => it)))
  expect entries == page(:ribbon, oldest_first(Map.of(keyed.reversed(), it => it)))
  expect Set.of(entries.tries.map(it => it.number)).size == min(flown.size, 5)
  expect entries.best()?.ticks == flown.map(it => 1200 + Int(it.2)).min()
}

test "a try that was short isn't the best, however quick" {
  short = Try { number: 1, coins: [], leans: [], ticks: 100, outcome: :short }
  expect Entries { tries: [short] }.best() is none
}

test "a ghost flies just as its try did, even after being saved" (
  packet: Packet,
  metal: till.Metal,
  presses: List<(Side?, u8)>,
) {
  cup = fly_made_up(packet, metal, it => pressing(it, presses, :left))
  var entries = Entries()
  entries.book(cup)
  expect json.decode<Try>(json.encode(entries.tries[0])).replay(packet.order()) == cup
}

// Three tries at each order, as a player's browser would have saved them: Miss Tippet's way, silver
// up the other branches, and coppers that are swung wildly. Don't record them again to get a pass.
// If they fly differently, then so do the ghosts that players have saved.
const golden_tries: Str = embed "golden/tries.json"

fn saved_tries(packet: Packet) -> List<Try> {
  json.decode<Map<Text, List<Try>>>(golden_tries)[packet.name]
}

test "a try that an earlier build saved still ends when and how it's listed" {
  packet = Packet.all[each(0..Packet.all.size)]
  saved = saved_tries(packet)[each(0..3)]
  ghost = saved.replay(packet.order()) else panic("its coins are no longer the change")
  expect ghost.ticks == saved.ticks and ghost.outcome() == saved.outcome
}

test "between them, those tries take every branch" {
  packet = Packet.all[each(0..Packet.all.size)]
  ghosts = saved_tries(packet).filter_map(it => it.replay(packet.order()))
  side = each(Side.left, Side.right)
  for bay in 0..packet.order().course.bays.size {
    expect ghosts.any(ghost => ghost.track.route.get(bay) == side)
  }
}
