// How the coins in the cup make it behave. Angles are in degrees, and positive to the right.
import ./money { Coin }

const empty_cup_grams = 60.0

// Coins that weigh less than this can't push through a sleeve.
pub const sleeve_grams = 50.0

// Where the cup settles if a lean is held on a straight wire.
const held_angle = 28.0

// The share of critical damping, which is low enough that a swing can be worked up.
const damping = 0.33

// How many degrees a bend adds for each m/s² that it throws the cup outward, and the most that it
// adds.
const throw_of_bends = 1.2
const widest_throw = 12.0

pub type Handling { pub readonly grams: F64, coin_count: Int }
  claim 0.0 <= @grams <= 1e18

pub fn Handling.new(coins: [Coin]) -> Handling {
  Handling { grams: money.grams(coins), coin_count: coins.size }
}

// The weight of the cup and its coins, from about 0.65 for silver to 3 for a heap of coppers.
fn Handling.heft(self) -> F64 { (empty_cup_grams + @grams) / 100.0 }

// The speed that it settles at on an open wire, in meters a second.
pub fn Handling.pace(self) -> F64 {
  claim 4.3 <= result <= 7.8

  4.4 + 2.0 / @heft()
}

// How fast it answers a lean, which is its swing's frequency in radians a second.
pub fn Handling.quickness(self) -> F64 { 8.0 / (0.6 + @heft()) }

// The shares of its speed that it keeps through each cloth.
pub fn Handling.through_muslin(self) -> F64 {
  claim 0.0 <= result <= 1.0

  @heft().powi(3) / (@heft().powi(3) + 1.6)
}

pub fn Handling.through_sleeve(self) -> F64 {
  claim 0.0 <= result <= 1.0

  @heft().powi(3) / (@heft().powi(3) + 4.0)
}

pub fn Handling.stalls_in_sleeves(self) -> Bool { @grams < sleeve_grams }

// The speed that a rung bell adds.
pub fn Handling.bell_shove(self) -> F64 {
  claim 0.0 <= result <= 4.7

  3.6 / @heft().sqrt()
}

// A coin falls out of a swing that's wider than this. The higher the heap, the sooner that is.
pub fn Handling.spill_angle(self) -> F64 { max(70.0 - F64(@coin_count), 44.0) }

pub data Swing { angle: F64 = 0.0, rate: F64 = 0.0 }

// The swing a moment later. `lean` is -1, 0 or 1, and `throw` is a bend's pull in m/s².
pub fn Swing.after(self, seconds: F64, handling: Handling, lean: F64, throw: F64) -> Swing {
  rest = lean * held_angle + (throw * throw_of_bends).clamp(-widest_throw, widest_throw)
  quickness = handling.quickness()
  pull = quickness * quickness * (rest - @angle) - 2.0 * damping * quickness * @rate
  rate = @rate + pull * seconds
  Swing { angle: @angle + rate * seconds, rate }
}
