expect money.price(float.worth()) == "10s"

expect money.describe(float.coins())
  == "3 shillings, 4 sixpences, 4 threepences, 42 pennies, 10 halfpennies, 4 farthings"

test "a coin goes from the till to the cup, and then to the floor, the customer or the till" {
  var books = Books()
  books.fetch([:farthing])
  books.count_out([:shilling, :penny, :penny])
  books.spill([:penny])
  expect books.till == Till { ..float, farthings: 5, pennies: 40, shillings: 2 }
  expect books.cup.coins() == [Coin.shilling, :penny]

  var recalled = copy books
  recalled.take_back()
  expect recalled.till == Till { ..float, farthings: 5, pennies: 41 }
  expect recalled.with_customers == Till {} and recalled.cup == Till {}

  books.hand_over()
  expect books.with_customers.coins() == [Coin.shilling, :penny] and books.cup == Till {}
  expect books.spilled == Till { pennies: 1 } and books.from_safe == Till { farthings: 1 }
}
