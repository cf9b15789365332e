// The growing advice on a packet's back, which is drawn from what happened in a flight.
import ./cargo { worth_on_floor }
import ./cashier { Plan }
import ./flight { Flight, Happening }
import ./handling { Handling, sleeve_grams }
import ./money { Coin, grams, price }
import ./order { stopwatch }

const most_tips = 3

// A handful within this many grams of Miss Tippet's is heavy enough and light enough.
const near_enough_grams = 20.0

pub data Tip { key heading: Text, body: Text }

spec fn is_praise(tip: Tip) -> Bool {
  tip.heading == "True to type." or tip.heading == "A healthy plant."
}

// Lateness comes first, and then what cost the most. `hers` is how Miss Tippet would have filled
// the order from the same till.
pub fn after(cup: Flight, hers: Plan) -> List<Tip> {
  // Only a delivery is praised.
  claim every tip in result { cup.outcome() == :delivered or not is_praise(tip) }

  found = [
    on_lateness(cup, hers),
    on_spills(cup, hers),
    on_forks(cup),
    on_sleeves(cup),
    on_weight(cup, hers),
    on_bells(cup),
  ]
  var tips = found.filter_map(tip => tip)
  tips.truncate(most_tips)
  if not tips.is_empty() or cup.outcome() != :delivered { return tips }
  if cup.track.route == hers.route {
    [Tip { heading: "True to type.", body: "The right seed, up the right canes." }]
  } else {
    [Tip { heading: "A healthy plant.", body: "Miss Tippet trains hers up other branches." }]
  }
}

fn count(cup: Flight, matches: fn(Happening) -> Bool) -> Int {
  cup.incidents.count(incident => matches(incident.what))
}

fn on_lateness(cup: Flight, hers: Plan) -> Tip? {
  if cup.outcome() != :late { return none }
  var body = "Arrived {stopwatch(cup.ticks - cup.order.patience)} over."
  if cup.track.route != hers.route { body.add(" Miss Tippet takes other branches.") }
  Tip { heading: "Late to flower.", body }
}

fn on_spills(cup: Flight, hers: Plan) -> Tip? {
  if cup.cargo.spills.is_empty() { return none }
  shed = price(worth_on_floor(cup.cargo.spills))
  var body = "Shed {shed} by swinging past {limit_for(cup.cargo.launched)}."
  is_high = cup.cargo.launched.size > hers.coins.size
  if is_high {
    body.add(" A lower heap swings further before it spills: ")
    body.add("Miss Tippet’s {hers.coins.size} coins hold to {limit_for(hers.coins)}.")
  }

  if not is_high or cup.leans.count(it => it.side is not none) > 1 {
    body.add(" Ease off between leans.")
  }

  Tip { heading: "Shelter from wind.", body }
}

fn limit_for(coins: [Coin]) -> Text { "{Handling(coins).spill_angle().to_fixed(0)}°" }

fn on_forks(cup: Flight) -> Tip? {
  balks = count(cup, what => what == :balked)
  if balks == 0 { return none }
  Tip {
    heading: "Train early.",
    body: "Hung plumb at {balks.with_noun("fork", "forks")}. Lean sooner, and hold it.",
  }
}

fn on_sleeves(cup: Flight) -> Tip? {
  stalls = count(cup, what => what is :stalled(_))
  if stalls == 0 { return none }
  sleeves = stalls.with_noun("sleeve", "sleeves")
  Tip {
    heading: "Tender.",
    body: "Stalled in {sleeves}. It takes {sleeve_grams.to_fixed(0)} g of coin to push through.",
  }
}

fn on_weight(cup: Flight, hers: Plan) -> Tip? {
  excess = grams(cup.cargo.launched) - grams(hers.coins)
  if excess.abs() <= near_enough_grams or matches_par(cup, hers) { return none }
  if excess > 0.0 {
    Tip { heading: "Sow thinly.", body: "This variety comes up sooner with less copper." }
  } else {
    Tip { heading: "Feed well.", body: "This variety comes up sooner with more copper." }
  }
}

// Miss Tippet's handful is a good one, but another may do as well in her hands.
fn matches_par(cup: Flight, hers: Plan) -> Bool {
  cashier.fly(cup.order, Plan { ..hers, coins: cup.cargo.launched }) is some(flown)
    and flown.outcome() == :delivered
    and cashier.fly(cup.order, hers) is some(par)
    and flown.ticks <= par.ticks
}

fn on_bells(cup: Flight) -> Tip? {
  missed = count(cup, what => what is :missed(_))
  if missed == 0 { return none }
  Tip {
    heading: "Pick often.",
    body: "Passed {missed.with_noun("bell", "bells")} unrung. Swing into each for a shove.",
  }
}
