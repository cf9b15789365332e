const drawer = Till { halfpennies: 2, pennies: 6, threepences: 2, sixpences: 1 }

// The claims about a launch take the till's word for what it has.
test "each kind of coin is counted from its own compartment" {
  mixed = Till {
    farthings: 1,
    halfpennies: 2,
    pennies: 3,
    threepences: 4,
    sixpences: 5,
    shillings: 6,
  }

  kinds = [Coin.farthing, :halfpenny, :penny, :threepence, :sixpence, :shilling]
  expect kinds.map(kind => mixed.stock(kind)) == [1, 2, 3, 4, 5, 6]
}

// 6d, 3d + 3d, and two ways each of finishing 3d or nothing in copper.
expect drawer.ways_to_make(24, []).size == 6

expect drawer.make_up(24, [], :silver) == some([Coin.sixpence])
expect drawer.make_up(24, [], :copper) == some(List.filled(6, Coin.penny))
expect drawer.make_up(24, [:penny], :silver) == some([Coin.penny, :threepence, :penny, :penny])

test "a sum can't be made up from too much, or without the coins for it" {
  expect drawer.make_up(12, [:sixpence], :copper) is none
  expect drawer.make_up(5, [], :copper) is none
}

test "whatever is made up is exact, and comes from the till" (sum: u8, metal: Metal) {
  start: List<Coin> = [each(Coin.halfpenny, Coin.sixpence)]
  coins = drawer.make_up(sum % 80, start, metal) else return
  expect worth(coins) == sum % 80 and drawer.can_supply(coins) and coins[0] == start[0]
}
