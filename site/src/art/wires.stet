// The overhead wires, with the sweet peas that twine along them.
import ../rules/course { Course, Side, fork_depth }
import ./camera { Camera, wire_height }
import ./flora
import ./inks
import ./pen { Pen }

// One meter of wire. The branches in `route` gleam, and the others are dull.
pub fn stretch(pen: Pen, camera: Camera, wires: Course, meter: Int, route: [Side]) {
  (from, to) = (F64(meter), F64(meter + 1))
  is_forked = wires.bay_at(from) is not none
  sides: List<Side?> = if is_forked { [:left, :right] } else { [none] }
  for side in sides {
    is_lit = wires.side_at(from, route) == side and camera.lead_of(to) > 0.4
    ends = [from, to].map(depth => camera.point(wires.across(depth, side), wire_height, depth))
    width = camera.scale(from) * 0.028 + 1.1
    if is_lit { pen.line(ends, inks.gleam, width * 1.5) } else { pen.line(ends, "#bf9d5c", width) }
    pen.faded(camera.lead_of(from) / 2.0, () => {
      camera.stand(pen, wires.across(from, side), wire_height, from, () => sprig(pen, meter))
    })
  }
}

fn sprig(pen: Pen, meter: Int) {
  turn = if meter % 2 == 0 { 65.0 } else { -65.0 }
  pen.placed((0.0, 0.0), 0.95, turn, () => match meter % 7 {
    0 => flora.blossom(pen, inks.pick(inks.petals, meter))
    1 | 4 => flora.leaves(pen)
    5 => flora.tendril(pen, inks.leaf)
    else => return
  })
}

// The signal over a fork. The arrow that's lit is the way that the cup would go.
pub fn signal(pen: Pen, camera: Camera, bay: Int, lit: Side?) {
  camera.stand(pen, 0.0, wire_height, fork_depth(bay), () => {
    for side in Side.all {
      color = if lit == side { inks.gleam } else { "#7b6a4c" }
      pen.placed((0.0, 0.0), if lit == side { 1.25 } else { 1.0 }, side.sign * 52.0, () => {
        pen.figure("M-7 0V-48H-21L0-82L21-48H7V0Z", color, outline: 2.0)
      })
    }

    pen.oval((0.0, 0.0), 15.0, 15.0, inks.red, outline: 2.0)
  })
}

// The post at the end of the wire, where the sweet peas finish in a posy.
pub fn buffer(pen: Pen) {
  pen.curve("M0 0V300", inks.mahogany, 9.0)
  flora.posy(pen)
}
