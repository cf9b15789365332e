// The picture on a packet's front: the course as sweet peas that twine over a garden arch, up its
// left side and down its right.
import math { pi }
import ../rules/course { Course, Fixture, Side, branch_length, fork_depth }
import ../rules/flight { Pose }
import ../rules/packets { Packet }
import ./cup
import ./flora
import ./hangings
import ./inks
import ./pen { Pen, Point }
import ./people
import ./scene { Scene }

pub const width = 300.0
const height = 336.0

// The arch is a half circle about `hub`, on two straight legs.
const hub = (150.0, 150.0)
const radius = 96.0
const leg = 160.0
const units_per_meter_across = 10.2

// The bare paper that's left round the wires, and how many points each is drawn through.
const bed = "#fffbe9"
const points_per_wire = 81

// Any larger, and the closest two hangings would overlap.
const tag_radius = 8.2

// A fork's branches have an ink each, so that they can be followed where they cross.
table ink_of(branch: Side?) -> Str {
  none         => inks.black
  some(:left)  => "#16924a"
  some(:right) => "#f07818"
}

table sky(packet: Packet) -> Str {
  :ribbon  => "#bfdde0"
  :muslin  => "#f3d9a0"
  :bells   => "#c9cdec"
  :mutton  => "#f3cdb9"
  :rambler => "#d9e4ae"
  :remnant => "#e8c6dc"
}

// Where a place in the shop falls on the arch, and the way that the wire runs there, in degrees
// clockwise from straight up.
fn place(wires: Course, depth: F64, across: F64) -> (Point, F64) {
  along = depth / wires.length() * (2.0 * leg + pi * radius)
  turn = ((along - leg) / radius).clamp(0.0, pi)
  below_hub = (along - leg - turn * radius).abs()
  reach = radius - across * units_per_meter_across
  ((hub.0 - reach * turn.cos(), hub.1 - reach * turn.sin() + below_hub), turn.to_degrees())
}

pub fn paint(pen: Pen, packet: Packet) {
  wires = packet.order().course
  garden(pen, packet)
  pen.placed((hub.0, 316.0), 0.92, 0.0, () => people.lady(pen, people.looks_of(packet), 1.0))
  for side in Side.all { foliage(pen, packet, wires, side) }
  pen.placed((hub.0 + radius, hub.1 + leg + 22.0), 0.4, 0.0, () => flora.posy(pen))
  clear_bed(pen, wires)
  stems(pen, wires)
  for fixture in wires.fixtures { tag(pen, wires, fixture) }
  pen.placed((hub.0 - radius, hub.1 + leg), 1.0, 0.0, () => flora.pot(pen, "#cf7b42"))
  key_to_inks(pen)
}

fn key_to_inks(pen: Pen) {
  pen.line([(hub.0 - 46.0, 327.0), (hub.0 + 46.0, 327.0)], bed, 13.0)
  for side in Side.all {
    start = hub.0 - 22.0 + side.sign * 23.0
    pen.line([(start, 327.0), (start + 12.0, 327.0)], ink_of(side), 3.2)
    pen.write(side.name, (start + 29.0 + side.sign * 2.0, 327.0), 11.0, inks.black)
  }
}

fn garden(pen: Pen, packet: Packet) {
  pen.box(0.0, 0.0, width, height, sky(packet))
  for ray in 0..18 {
    pen.placed(hub, 1.0, F64(ray) * 20.0, () => pen.figure("M0 0L-22-260H22Z", "#fffbe960"))
  }

  pen.oval(hub, 46.0, 46.0, "#fffbe9")
  pen.figure("M0 290Q70 262 150 284T300 272V336H0Z", "#a9c48c")
  pen.figure("M0 308Q150 286 300 308V336H0Z", "#86ab6b")
}

fn wire_at(wires: Course, depth: F64, branch: Side?) -> Point {
  place(wires, depth, wires.across(depth, branch)).0
}

fn stretch(wires: Course, from: F64, to: F64, branch: Side?) -> List<Point> {
  List.filled_by(points_per_wire, step => {
    wire_at(wires, from + (to - from) * F64(step) / F64(points_per_wire - 1), branch)
  })
}

fn branch_of(wires: Course, bay: Int, side: Side) -> List<Point> {
  stretch(wires, fork_depth(bay), fork_depth(bay) + branch_length, side)
}

// The single wire that leads up to a fork, or from the last one to the customer.
fn wire_before(wires: Course, bay: Int) -> List<Point> {
  from = if bay == 0 { 0.0 } else { fork_depth(bay - 1) + branch_length }
  stretch(wires, from, if bay < wires.bays.size { fork_depth(bay) } else { wires.length() }, none)
}

// Paints out whatever has grown beside the wires, or between a fork's branches.
fn clear_bed(pen: Pen, wires: Course) {
  for bay in 0..=wires.bays.size { pen.line(wire_before(wires, bay), bed, 11.0) }
  for bay in 0..wires.bays.size {
    both = branch_of(wires, bay, :left) + branch_of(wires, bay, :right).reversed()
    pen.shape(both, bed)
    pen.line(both, bed, 11.0)
  }
}

fn stems(pen: Pen, wires: Course) {
  for bay in 0..wires.bays.size {
    for side in Side.all { pen.line(branch_of(wires, bay, side), ink_of(side), 3.2) }
  }

  for bay in 0..=wires.bays.size { pen.line(wire_before(wires, bay), ink_of(none), 3.2) }
  for bay in 0..wires.bays.size {
    pen.oval(wire_at(wires, fork_depth(bay), none), 3.6, 3.6, ink_of(none))
  }
}

// A hanging is threaded on its wire, in a ring of that wire's ink.
fn tag(pen: Pen, wires: Course, fixture: Fixture) {
  center = wire_at(wires, fixture.depth, fixture.branch)
  pen.oval(center, tag_radius, tag_radius, ink_of(fixture.branch))
  pen.placed(center, 0.56, 0.0, () => hangings.emblem(pen, fixture.kind))
}

// The sprigs grow outward from whichever wire is furthest to this side.
fn foliage(pen: Pen, packet: Packet, wires: Course, side: Side) {
  for step in 1..40 {
    depth = wires.length() * F64(step) / 41.0
    reach = max(side.sign * wires.across(depth, :left), side.sign * wires.across(depth, :right))
    (root, heading) = place(wires, depth, side.sign * reach)
    seed = step * 2 + Int(side) + Int(packet) * 100
    turn = heading + side.sign * F64(65 + inks.scatter(seed, 40))
    petal = inks.petals[(Int(packet) + inks.scatter(seed, 2) * 5) % inks.petals.size]
    pen.placed(root, 0.58 + F64(inks.scatter(seed, 5)) * 0.04, turn, () => {
      match (step + Int(side) * 2) % 5 {
        0 | 3 => flora.blossom(pen, petal)
        1 | 4 => flora.leaves(pen)
        else => flora.tendril(pen, inks.leaf)
      }
    })
  }
}

// The cup and its ghosts, as beads that go over the arch.
pub fn beads(pen: Pen, scene: Scene) {
  for ghost in scene.ghosts {
    pen.oval(
      spot_of(scene.course, scene.pose_of(ghost.flight)),
      4.5,
      4.5,
      ghost.color,
      outline: 1.2,
    )
  }

  // Nothing else on the wires is this blue, or has corners.
  pen.placed(spot_of(scene.course, scene.pose()), 0.85, 0.0, () => {
    diamond = "M0-17L15 0L0 17L-15 0Z"
    pen.curve(diamond, "#fff", 5.0)
    pen.figure(diamond, "#1c46c9", outline: 1.0)
    pen.placed((0.0, -10.5), 0.135, 0.0, () => cup.paint(pen, 0.0, []))
  })
}

fn spot_of(wires: Course, pose: Pose) -> Point { place(wires, pose.depth, pose.across).0 }
