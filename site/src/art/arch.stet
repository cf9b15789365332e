// The picture on a packet's front: the course as sweet peas that twine over a garden arch, up its
// left side and down its right.
import math { pi }
import ../rules/course { Course, Side }
import ../rules/flight { Pose }
import ../rules/packets { Packet }
import ./flora
import ./hangings
import ./inks
import ./pen { Pen, Point }
import ./people
import ./scene { Scene }

pub const width = 300.0
const height = 336.0

// The arch is a half circle about `hub`, on two straight legs.
const hub = (150.0, 150.0)
const radius = 96.0
const leg = 160.0
const units_per_meter_across = 11.5

table sky(packet: Packet) -> Str {
  :ribbon  => "#bfdde0"
  :muslin  => "#f3d9a0"
  :bells   => "#c9cdec"
  :mutton  => "#f3cdb9"
  :rambler => "#d9e4ae"
  :remnant => "#e8c6dc"
}

// Where a place in the shop falls on the arch, and the way that the wire runs there, in degrees
// clockwise from straight up.
fn place(wires: Course, depth: F64, across: F64) -> (Point, F64) {
  along = depth / wires.length() * (2.0 * leg + pi * radius)
  turn = ((along - leg) / radius).clamp(0.0, pi)
  below_hub = (along - leg - turn * radius).abs()
  reach = radius - across * units_per_meter_across
  ((hub.0 - reach * turn.cos(), hub.1 - reach * turn.sin() + below_hub), turn.to_degrees())
}

pub fn paint(pen: Pen, packet: Packet) {
  wires = packet.order().course
  garden(pen, packet)
  pen.placed((hub.0, 316.0), 0.92, 0.0, () => people.lady(pen, people.looks_of(packet), 1.0))
  for side in Side.all { foliage(pen, packet, wires, side) }
  for side in Side.all { stem(pen, wires, side) }
  for fixture in wires.fixtures {
    (center, _) = place(wires, fixture.depth, wires.across(fixture.depth, fixture.branch))
    pen.placed(center, 1.0, 0.0, () => hangings.emblem(pen, fixture.kind))
  }

  pen.placed((hub.0 - radius, hub.1 + leg), 1.0, 0.0, () => flora.pot(pen, "#cf7b42"))
  pen.placed((hub.0 + radius, hub.1 + leg + 14.0), 0.55, 0.0, () => flora.posy(pen))
}

fn garden(pen: Pen, packet: Packet) {
  pen.box(0.0, 0.0, width, height, sky(packet))
  for ray in 0..18 {
    pen.placed(hub, 1.0, F64(ray) * 20.0, () => pen.figure("M0 0L-22-260H22Z", "#fffbe960"))
  }

  pen.oval(hub, 46.0, 46.0, "#fffbe9")
  pen.figure("M0 290Q70 262 150 284T300 272V336H0Z", "#a9c48c")
  pen.figure("M0 308Q150 286 300 308V336H0Z", "#86ab6b")
}

fn stem(pen: Pen, wires: Course, side: Side) {
  points = List.filled_by(401, step => {
    depth = wires.length() * F64(step) / 400.0
    place(wires, depth, wires.across(depth, side)).0
  })

  pen.line(points, inks.stem, 4.0)
  pen.line(points, "#b5d383", 1.2)
}

// The sprigs point away from the other branch, which keeps the loops open and the map readable.
fn foliage(pen: Pen, packet: Packet, wires: Course, side: Side) {
  for step in 1..46 {
    depth = wires.length() * F64(step) / 47.0
    across = wires.across(depth, side)
    (root, heading) = place(wires, depth, across)
    outward = if across == 0.0 { side.sign } else { across.sign() }
    seed = step * 2 + Int(side) + Int(packet) * 100
    turn = heading + outward * F64(50 + inks.scatter(seed, 50))
    petal = inks.petals[(Int(packet) + inks.scatter(seed, 2) * 5) % inks.petals.size]
    pen.placed(root, 0.66 + F64(inks.scatter(seed, 5)) * 0.05, turn, () => {
      match (step + Int(side) * 2) % 5 {
        0 | 3 => flora.blossom(pen, petal)
        1 | 4 => flora.leaves(pen)
        else => flora.tendril(pen, inks.stem)
      }
    })
  }
}

// The cup and its ghosts, as beads that go over the arch.
pub fn beads(pen: Pen, scene: Scene) {
  for ghost in scene.ghosts {
    bead(pen, scene.course, scene.pose_of(ghost.flight), 5.0, ghost.color)
  }

  bead(pen, scene.course, scene.pose(), 8.0, "#fff")
  bead(pen, scene.course, scene.pose(), 4.5, "#e0344f")
}

fn bead(pen: Pen, wires: Course, pose: Pose, size: F64, color: Str) {
  pen.oval(place(wires, pose.depth, pose.across).0, size, size, color, outline: 1.2)
}
