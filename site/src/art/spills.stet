// The coins that have left the cup, as they fall and where they lie.
import ../rules/cargo { Spill }
import ../rules/flight { Flight, Pose }
import ./camera { Camera, wire_height }
import ./cup
import ./pen { Pen }

const falling_ticks = 60.0

// Paints every coin on `floor`. One that `flight` dropped a moment ago is still in the air.
pub fn paint(pen: Pen, camera: Camera, floor: [Spill], flight: Flight?, now: F64) {
  in_the_air = flight.map(it => falls(floor, it, now)) else Map<Int, F64>()
  for index, spill in floor {
    if not (camera.near_depth() < spill.depth < camera.far_depth()) { continue }
    if flight is some(source) and in_the_air.get(index) is some(tick) {
      falling(pen, camera, spill, source.pose_at(tick), max(now - tick, 0.0) / falling_ticks)
    } else {
      camera.stand(pen, spill.across, 0.0, spill.depth, () => coin(pen, spill, 0.55))
    }
  }
}

// The tick at which each coin that's still falling was dropped, by its index in `floor`. An earlier
// try may have left the same coin on the same spot, so only the last such is this flight's.
fn falls(floor: [Spill], flight: Flight, now: F64) -> Map<Int, F64> {
  var ticks = Map<Int, F64>()
  for incident in flight.incidents {
    if incident.what is :spilled(spill)
        and now < F64(incident.tick) + falling_ticks
        and floor.find_last_where(it => it == spill) is some(index) {
      ticks[index] = F64(incident.tick)
    }
  }

  ticks
}

// `share` is how much of the fall is over.
fn falling(pen: Pen, camera: Camera, spill: Spill, from: Pose, share: F64) {
  rim_across = from.across + from.angle.to_radians().sin()
  rim_up = wire_height - from.angle.to_radians().cos()
  across = rim_across + (spill.across - rim_across) * share
  up = (rim_up + 6.0 * share) * (1.0 - share)
  depth = from.depth + (spill.depth - from.depth) * share
  camera.stand(pen, across, up, depth, () => coin(pen, spill, (share * 14.0).cos().abs()))
}

// A loose coin is drawn large, so that it can be seen from the wire.
fn coin(pen: Pen, spill: Spill, tilt: F64) {
  pen.placed((0.0, 0.0), 1.6, 0.0, () => cup.paint_coin(pen, spill.coin, tilt))
}
