expect [0, 1, 4, 23, 48, 50, 72, 143].map(price)
  == ["0d", "¼d", "1d", "5¾d", "1s", "1s ½d", "1s 6d", "2s 11¾d"]

expect Coin.all.map(coin => price(coin.farthings)) == ["¼d", "½d", "1d", "3d", "6d", "1s"]
expect worth([:shilling, :penny, :penny, :farthing]) == 57
expect describe([:penny, :shilling, :penny]) == "1 shilling, 2 pennies"

test "sixpence in copper weighs twenty times what it does in silver" {
  expect grams(List.filled(6, Coin.penny)) == 56.4
  expect grams([:sixpence]) == 2.8
}
