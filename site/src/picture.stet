// What the shop and the map are painted from in this frame.
import ./art/scene { Scene }
import ./art/spills
import ./counting
import ./desk
import ./wire

// These are apart from `now`, so that the floor isn't gathered again for each frame.
live falls: List<spills.Fall> = if wire.cup is some(cup) {
  spills.falls(cup, wire.clock)
} else {
  []
}

live heaps = spills.landed(desk.entries.floor, @falls)

pub live now = Scene {
  packet: desk.packet,
  course: desk.sale.course,
  coins: wire.cup?.cargo.aboard else counting.coins,
  flight: wire.cup,
  tick: wire.clock,
  ghosts: wire.rivals,
  floor: @heaps,
}
