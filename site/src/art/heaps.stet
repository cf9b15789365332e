// The coins on a floor, gathered into heaps for drawing.
import ../rules/cargo { Spill }
import ../rules/money { Coin }

// Coins that lie within this many meters would hide each other.
const reach = 0.45

// Past this many heaps the reach widens, so that a crowded floor is still quick to draw.
const few_heaps = 30.0

// A heap lies where its first coin fell, and may be that coin alone.
pub data Heap { depth: F64, across: F64, coins: List<Coin> }

// A later coin never moves an earlier one.
pub fn gather(floor: [Spill]) -> List<Heap> {
  claim result.sum(heap => heap.coins.size) == floor.size

  var heaps = List<Heap>()
  for spill in floor {
    if joined_by(spill, heaps) is some(index) {
      heaps[index].coins.push(spill.coin)
    } else {
      heaps.push(Heap { depth: spill.depth, across: spill.across, coins: [spill.coin] })
    }
  }

  heaps
}

// Which heap a coin lands on, if any.
pub fn joined_by(spill: Spill, heaps: [Heap]) -> Int? {
  within = reach * max(F64(heaps.size) / few_heaps, 1.0)
  heaps.find_where(it => {
    (it.depth - spill.depth).abs() < within and (it.across - spill.across).abs() < within
  })
}

test "coins that are apart stay apart, but a floor that's strewn all over has few heaps" {
  floor = List.filled_by(3000, i => {
    Spill { coin: :penny, depth: F64(i * 37 % 3000) / 20.0, across: F64(i % 71) / 10.0 - 3.5 }
  })

  expect gather(floor[..20]).size == 20 and gather(floor).size < 200
}
