// The plot on a packet's back. Each try grows up a cane from its own pot: the stem's height is how
// far the cup had come, and it strays to the left and right as the cup swung.
import ../rules/flight { Flight, Incident, Pose }
import ../rules/handling { Handling }
import ./cup
import ./flora
import ./hangings
import ./inks
import ./pen { Pen, Point }
import ./scene { Ghost }

pub const width = 300.0
const soil = 184.0
const top = 24.0

// A plant's bed is wide enough for a swing of this many degrees to either side.
const widest_angle = 76.0

pub fn paint(pen: Pen, tries: [Ghost]) {
  if tries.is_empty() {
    pen.placed((width / 2.0, 0.0), 1.0, 0.0, () => cane(pen, "?", "#cf7b42"))
    return
  }

  bed = width / F64(tries.size)
  for index, ghost in tries {
    pen.placed((bed * (F64(index) + 0.5), 0.0), 1.0, 0.0, () => {
      plant(pen, ghost, min(bed, 170.0) / 2.0 / widest_angle)
    })
  }
}

fn cane(pen: Pen, label: Str, color: Str) {
  pen.line([(0.0, soil), (0.0, top)], "#c9a66b", 2.5)
  pen.placed((0.0, soil), 1.0, 0.0, () => flora.pot(pen, color))
  pen.write(label, (0.0, soil + 15.0), 13.0, inks.black)
}

// `spread` is how far the stem strays for each degree.
fn plant(pen: Pen, ghost: Ghost, spread: F64) {
  flight = ghost.flight
  spill_limits(pen, flight, spread)
  cane(pen, ghost.label, ghost.color)
  pen.line(flight.trace.map(pose => spot(flight, pose, spread)), inks.stem, 1.8)
  for incident in flight.incidents {
    pose = flight.trace[incident.tick]
    pen.placed(spot(flight, pose, spread), 0.55, 0.0, () => mark(pen, incident, pose.angle))
  }

  if flight.outcome() == :delivered and flight.trace.last() is some(end) {
    pen.placed(spot(flight, end, spread), 0.36, 0.0, () => flora.posy(pen))
  }
}

// The dashes move outward as coins are lost, since a lower heap stands a wider swing.
fn spill_limits(pen: Pen, flight: Flight, spread: F64) {
  coins = flight.cargo.launched
  for dash in 0..20 {
    y = top + (soil - top) * F64(dash) / 20.0
    lost = flight.incidents.count(it => {
      it.what is :spilled(_) and spot(flight, flight.trace[it.tick], spread).1 > y
    })

    limit = Handling(coins[..coins.size - lost]).spill_angle() * spread
    for x in [-limit, limit] { pen.line([(x, y), (x, y + 3.0)], "#b3304f88", 1.0) }
  }
}

fn spot(flight: Flight, pose: Pose, spread: F64) -> Point {
  (pose.angle * spread, soil - (soil - top) * pose.depth / flight.order.course.length())
}

// A fork puts out leaves and a rung bell flowers. A spill and a stall are shown as themselves.
fn mark(pen: Pen, incident: Incident, angle: F64) {
  match incident.what {
    :forked(_) => pen.placed((0.0, 0.0), 0.8, angle * 2.0, () => flora.leaves(pen))
    :rang(_) => pen.placed((0.0, 0.0), 0.9, angle, () => flora.blossom(pen, inks.petals[0]))
    :spilled(spill) => pen.oval((0.0, 0.0), 7.0, 7.0, cup.metal_of(spill.coin), outline: 1.5)
    :stalled(fixture) => hangings.emblem(pen, fixture.kind)
    else => return
  }
}
