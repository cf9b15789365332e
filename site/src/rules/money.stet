// The shop's coins. Every sum is counted in farthings: four make a penny, and 48 a shilling.
import json { Json }

// The weights are those of the real coins, in tenths of a gram.
pub table Coin | farthings: Int | decigrams: Int | is_silver: Bool | plural: Str {
  farthing     | 1              | 28             | false           | "farthings"
  halfpenny    | 2              | 57             | false           | "halfpennies"
  penny        | 4              | 94             | false           | "pennies"
  threepence   | 12             | 14             | true            | "threepences"
  sixpence     | 24             | 28             | true            | "sixpences"
  shilling     | 48             | 57             | true            | "shillings"
}

pub Coin is Json

// The claims about money all count by this, so it's held to what the coins' names mean.
pub fn worth(coins: [Coin]) -> Int {
  spec pence = coins.count(it => it == :penny)
    + 3 * coins.count(it => it == :threepence)
    + 6 * coins.count(it => it == :sixpence)
    + 12 * coins.count(it => it == :shilling)
  claim result
    == coins.count(it => it == :farthing) + 2 * coins.count(it => it == :halfpenny) + 4 * pence

  coins.sum(coin => coin.farthings)
}

pub fn grams(coins: [Coin]) -> F64 { F64(coins.sum(coin => coin.decigrams)) / 10.0 }

pub fn count_of(coins: [Coin], kind: Coin) -> Int { coins.count(coin => coin == kind) }

// Writes a sum as a draper would, such as "1s 6½d".
pub fn price(farthings: Int) -> Text {
  require farthings >= 0

  (shillings, pence) = (farthings / 48, farthings % 48 / 4)
  fraction = ["", "¼", "½", "¾"][farthings % 4]
  small_change = if pence == 0 and fraction != "" { "{fraction}d" } else { "{pence}{fraction}d" }
  if shillings == 0 { return small_change }
  if farthings % 48 == 0 { "{shillings}s" } else { "{shillings}s {small_change}" }
}

// Lists a handful from its largest coin down, such as "1 shilling, 6 pennies".
pub fn describe(coins: [Coin]) -> Text {
  kinds = Coin.all.reversed().filter(kind => coins.has(kind))
  kinds.map(kind => count_of(coins, kind).with_noun(kind.name, kind.plural)).join(", ")
}
