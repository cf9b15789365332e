// What the till holds, and the ways of making a sum from it.
import ./money { Coin, count_of, worth }

pub data Till {
  farthings: u8 = 0,
  halfpennies: u8 = 0,
  pennies: u8 = 0,
  threepences: u8 = 0,
  sixpences: u8 = 0,
  shillings: u8 = 0,
}

pub type Metal = copper | silver

pub fn Till.stock(self, kind: Coin) -> Int {
  match kind {
    :farthing => @farthings
    :halfpenny => @halfpennies
    :penny => @pennies
    :threepence => @threepences
    :sixpence => @sixpences
    :shilling => @shillings
  }
}

// How many coins of a kind are still in the drawer once `taken` has been counted out.
pub fn Till.left(self, kind: Coin, taken: [Coin]) -> Int { @stock(kind) - count_of(taken, kind) }

pub fn Till.can_supply(self, coins: [Coin]) -> Bool {
  claim result == every kind: Coin { coins.count(coin => coin == kind) <= @stock(kind) }

  Coin.all.all(kind => @left(kind, coins) >= 0)
}

// Every handful that begins with `start` and comes to `sum`.
pub fn Till.ways_to_make(self, sum: Int, start: [Coin]) -> List<List<Coin>> {
  var handfuls: List<List<Coin>> = [start]
  for kind in Coin.all.reversed() {
    var longer = List<List<Coin>>()
    for handful in handfuls {
      room = (sum - worth(handful)) / kind.farthings
      for count in 0..=min(room, @left(kind, start)) {
        longer.push(handful + List.filled(count, kind))
      }
    }

    handfuls = longer
  }

  handfuls.filter(handful => worth(handful) == sum)
}

// Brings `start` up to `sum` with as much of one metal as the till allows, in as few coins as it
// can.
pub fn Till.make_up(self, sum: Int, start: [Coin], metal: Metal) -> List<Coin>? {
  ways = @ways_to_make(sum, start)
  ways.min_by(coins => {
    other_metal = coins.filter(coin => coin.is_silver != (metal == :silver))
    (worth(other_metal), coins.size)
  })
}

pub fn Till.of(coins: [Coin]) -> Till {
  claim every kind: Coin { result.stock(kind) == count_of(coins, kind) }

  Till.counted(kind => count_of(coins, kind))
}

fn Till.counted(count: fn(Coin) -> Int) -> Till {
  Till {
    farthings: u8(count(:farthing)),
    halfpennies: u8(count(:halfpenny)),
    pennies: u8(count(:penny)),
    threepences: u8(count(:threepence)),
    sixpences: u8(count(:sixpence)),
    shillings: u8(count(:shilling)),
  }
}

// All of its coins, from the largest down.
pub fn Till.coins(self) -> List<Coin> {
  claim every kind: Coin { count_of(result, kind) == @stock(kind) }

  var coins = List<Coin>()
  for kind in Coin.all.reversed() { coins.extend(List.filled(@stock(kind), kind)) }
  coins
}

pub fn Till.worth(self) -> Int { worth(@coins()) }

pub fn Till.plus(self, more: Till) -> Till {
  claim every kind: Coin { result.stock(kind) == @stock(kind) + more.stock(kind) }

  Till.counted(kind => @stock(kind) + more.stock(kind))
}

// The coins that it has and `other` lacks.
pub fn Till.beyond(self, other: Till) -> Till {
  claim every kind: Coin {
    result.stock(kind) == max(@stock(kind) - other.stock(kind), 0)
  }

  Till.counted(kind => max(@stock(kind) - other.stock(kind), 0))
}
