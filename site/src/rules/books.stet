// Where each coin of a day's trading is.
import ./money { Coin, count_of }
import ./till { Till }

// What the till holds as the day opens, which comes to 10s.
pub const float = Till {
  farthings: 4,
  halfpennies: 10,
  pennies: 42,
  threepences: 4,
  sixpences: 4,
  shillings: 3,
}

pub type Books {
  pub readonly from_safe: Till = Till {},
  pub readonly till: Till = float,
  pub readonly cup: Till = Till {},
  pub readonly with_customers: Till = Till {},
  pub readonly spilled: Till = Till {},
}
  // The day balances, for each kind of coin.
  claim every kind: Coin {
    float.stock(kind) + @from_safe.stock(kind)
      == @till.stock(kind) + @cup.stock(kind) + @with_customers.stock(kind) + @spilled.stock(kind)
  }

pub fn Books.new() -> Books { Books {} }

pub fn Books.fetch(edit self, coins: [Coin]) {
  claim identical(self, Books { ..old self, from_safe: @from_safe, till: @till })
  claim every kind: Coin {
    @till.stock(kind) == old @till.stock(kind) + count_of(coins, kind)
  }

  @from_safe = @from_safe.plus(Till.of(coins))
  @till = @till.plus(Till.of(coins))
}

pub fn Books.count_out(edit self, coins: [Coin]) {
  require @till.can_supply(coins)
  claim identical(self, Books { ..old self, till: @till, cup: @cup })
  claim every kind: Coin {
    @cup.stock(kind) == old @cup.stock(kind) + count_of(coins, kind)
  }

  @till = @till.beyond(Till.of(coins))
  @cup = @cup.plus(Till.of(coins))
}

pub fn Books.spill(edit self, coins: [Coin]) {
  require @cup.can_supply(coins)
  claim identical(self, Books { ..old self, cup: @cup, spilled: @spilled })
  claim every kind: Coin {
    @cup.stock(kind) == old @cup.stock(kind) - count_of(coins, kind)
  }

  @cup = @cup.beyond(Till.of(coins))
  @spilled = @spilled.plus(Till.of(coins))
}

pub fn Books.hand_over(edit self) {
  @with_customers = @with_customers.plus(@cup)
  @cup = Till {}
}

pub fn Books.take_back(edit self) {
  @till = @till.plus(@cup)
  @cup = Till {}
}

// A customer gives these coins back.
pub fn Books.refund(edit self, coins: Till) {
  require @with_customers.can_supply(coins.coins())
  claim identical(self, Books { ..old self, till: @till, with_customers: @with_customers })
  claim every kind: Coin {
    @till.stock(kind) == old @till.stock(kind) + coins.stock(kind)
  }

  @with_customers = @with_customers.beyond(coins)
  @till = @till.plus(coins)
}
