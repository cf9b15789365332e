// The coins that have left the cup, as they fall and where they lie.
import ../rules/cargo { Spill }
import ../rules/flight { Flight, Pose }
import ../rules/money { Coin }
import ./camera { Camera, wire_height }
import ./cup
import ./heaps { Heap }
import ./pen { Pen, Point, Stamp }

const falling_ticks = 60.0

// A loose coin is drawn large, so that it can be seen from the wire.
const enlargement = 1.6

// Where the coins of a heap are drawn, in centimeters. It grows no bigger than this.
const places: List<Point> = [
  (0.0, 0.0), (16.0, -6.0), (-14.0, -5.0), (1.0, -9.0), (-22.0, 3.0), (23.0, 3.0), (-11.0, -14.0),
  (11.0, -15.0), (-1.0, -20.0), (2.0, -26.0),
]

// The heaps that have been drawn, by the coins that show.
var pictures = Map<List<Coin>, Stamp>()

task forget_pictures {
  restart on pen.restarts

  @pictures = Map()
}

// A coin that's in the air, and the tick at which it left the cup.
pub data Fall { spill: Spill, tick: F64 }

pub fn falls(flight: Flight, now: F64) -> List<Fall> {
  flight.incidents.filter_map(it => {
    :spilled(spill) = it.what else return none
    if now < F64(it.tick) + falling_ticks { Fall { spill, tick: F64(it.tick) } } else { none }
  })
}

// A coin is booked as it leaves the cup, so `floor` has those that are still falling. An earlier
// try may have left the same coin on the same spot, and that one stays.
pub fn landed(take floor: List<Spill>, in_the_air: [Fall]) -> List<Heap> {
  for fall in in_the_air {
    if floor.find_last_where(it => it == fall.spill) is some(index) { _ = floor.remove(index) }
  }

  heaps.gather(floor)
}

pub fn paint(pen: Pen, camera: Camera, floor: [Heap], flight: Flight?, now: F64) {
  for heap in reverse floor.sorted_by(it => it.depth.ordered_bits()) {
    if camera.near_depth() < heap.depth < camera.far_depth() { pile(pen, camera, heap) }
  }

  source = flight else return
  for fall in falls(source, now) {
    var spill = fall.spill
    if heaps.joined_by(spill, floor) is some(index) {
      spill = Spill { ..spill, depth: floor[index].depth, across: floor[index].across }
    }

    share = max(now - fall.tick, 0.0) / falling_ticks
    falling(pen, camera, spill, source.pose_at(fall.tick), share)
  }
}

// `share` is how much of the fall is over.
fn falling(pen: Pen, camera: Camera, spill: Spill, from: Pose, share: F64) {
  rim_across = from.across + from.angle.to_radians().sin()
  rim_up = wire_height - from.angle.to_radians().cos()
  across = rim_across + (spill.across - rim_across) * share
  up = (rim_up + 6.0 * share) * (1.0 - share)
  depth = from.depth + (spill.depth - from.depth) * share
  camera.stand(pen, across, up, depth, () => {
    tilt = (share * 14.0).cos().abs()
    pen.placed((0.0, 0.0), enlargement, 0.0, () => cup.paint_coin(pen, spill.coin, tilt))
  })
}

fn pile(pen: Pen, camera: Camera, heap: Heap) {
  shown = copy heap.coins[..min(heap.coins.size, places.size)]
  if not @pictures.has(shown) { @pictures[shown] = picture_of(shown) }
  scale = enlargement * camera.scale(heap.depth) / 100.0
  pen.stamp(@pictures[shown], camera.point(heap.across, 0.0, heap.depth), scale)
}

fn picture_of(coins: [Coin]) -> Stamp {
  // Small coins lie closer, or their heap would be full of holes.
  spread = if coins.all(it => cup.radius(it) < 10.0) { 0.75 } else { 1.0 }
  Stamp(76, 70, ink => {
    for index, coin in coins {
      (x, y) = places[index]
      ink.placed((x * spread, y * spread), 1.0, 0.0, () => cup.paint_coin(ink, coin, 0.55))
    }
  })
}
