// The coins of one flight, each of which is either in the cup or on the floor.
import json { Json }
import ./money { Coin, count_of, worth }

// A coin on the floor, and where it lies.
pub data Spill { coin: Coin, depth: F64, across: F64 }
pub Spill is Json

pub type Cargo {
  pub readonly launched: List<Coin>,
  pub readonly aboard: List<Coin>,
  pub readonly spills: List<Spill>,
}
  // No coin is lost, made or swapped for another, and so the money adds up.
  claim every kind: Coin {
    count_of(@aboard, kind) + @spills.count(spill => spill.coin == kind)
      == count_of(@launched, kind)
  }
  claim worth(@aboard) + worth_on_floor(@spills) == worth(@launched)

pub fn Cargo.new(coins: [Coin]) -> Cargo {
  claim result.launched == coins and result.aboard == coins and result.spills.is_empty()

  Cargo { launched: coins, aboard: coins, spills: [] }
}

// Drops the coin that's on top of the heap. It returns none if the cup is empty.
pub fn Cargo.spill(edit self, depth: F64, across: F64) -> Spill? {
  claim @launched == old @launched
  claim (result is none) == (old @aboard).is_empty()
  claim if result is some(dropped) {
    identical(@spills, old @spills + [dropped])
  } else {
    identical(@spills, old @spills)
  }

  spill = Spill { coin: try @aboard.pop(), depth, across }
  @spills.push(spill)
  spill
}

pub fn worth_on_floor(spills: [Spill]) -> Int { spills.sum(spill => spill.coin.farthings) }
