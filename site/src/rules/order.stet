// One customer's sale, and the change that has to reach her.
import ./course { Course }
import ./money { Coin, worth }
import ./till { Till }

// Time is counted in ticks, so that a flight goes the same way at any frame rate.
pub const ticks_per_second = 100

// `bill` and `paid` are in farthings, and `patience` is how many ticks the customer will wait.
pub data Order { bill: u16, paid: u16, till: Till, course: Course, patience: u16 } where bill < paid

pub fn Order.change(self) -> Int { @paid - @bill }

pub fn Order.accepts(self, coins: [Coin]) -> Bool {
  worth(coins) == @change() and @till.can_supply(coins)
}

// A time is written with "sec", since a bare "s" means shillings here.
pub fn stopwatch(ticks: Int) -> Text { "{(F64(ticks) / F64(ticks_per_second)).to_fixed(2)} sec" }

expect stopwatch(1205) == "12.05 sec"
