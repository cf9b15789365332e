// Paints one frame of the shop, from its far end forward.
import ../rules/course { Course, Fixture, Side, fork_depth }
import ../rules/flight { Flight, Incident, Pose }
import ../rules/handling { Handling }
import ../rules/money { Coin }
import ../rules/packets { Packet }
import ../rules/track
import ./camera { Camera, wire_height }
import ./cup
import ./hangings
import ./heaps { Heap }
import ./pen { Pen }
import ./people
import ./room
import ./spills
import ./wires

// How far the end wall is beyond the end of the wire.
const space_at_end = 8.0

pub data Ghost { label: Text, color: Text, flight: Flight }

// `coins` are those in the cup, and `tick` is the time since the launch.
pub data Scene {
  tick: F64,
  packet: Packet,
  course: Course,
  coins: List<Coin>,
  flight: Flight?,
  ghosts: List<Ghost>,
  floor: List<Heap>,
}

// A dying wobble that starts at 1.
fn wobble(ticks: F64) -> F64 { (-ticks / 55.0).exp() * (ticks / 14.0).cos() }

// Where a cup is now. Once its flight is over, it swings to rest.
pub fn Scene.pose_of(self, flight: Flight) -> Pose {
  pose = flight.pose_at(@tick)
  Pose { ..pose, angle: pose.angle * wobble(max(@tick - F64(flight.ticks), 0.0)) }
}

pub fn Scene.pose(self) -> Pose {
  if @flight is some(flight) { @pose_of(flight) } else { Pose {} }
}

// The branches taken so far, and then the one that the cup is leaning toward.
fn Scene.lit_route(self) -> List<Side> {
  var route: List<Side> = @flight?.track.route else []
  if track.leaning(@pose().angle) is some(side) { route.push(side) }
  route
}

// The customer's mood, from 1 as she hands over her money to -1 when her patience is gone.
pub fn Scene.mood(self) -> F64 {
  flight = @flight else return 0.7
  match flight.outcome() {
    none => max(1.0 - 2.0 * (F64(flight.ticks) / F64(flight.order.patience)).powi(2), -1.0)
    some(:delivered) => 1.0
    else => -1.0
  }
}

pub fn Scene.paint(self, pen: Pen, width: F64, height: F64) {
  (pose, route) = (@pose(), @lit_route())
  camera = Camera(width, height, pose)
  end = @course.length() + space_at_end
  near = camera.near_depth().ceil().to_int_clamped()
  far = min(camera.far_depth(), end).to_int_clamped()

  room.floor(pen, camera)
  for meter in near..far {
    if meter % room.section_length == 0 { room.medallion(pen, camera, F64(meter)) }
  }

  if end < camera.far_depth() { room.end_wall(pen, camera, end) }
  spills.paint(pen, camera, @floor, @flight, @tick)
  for meter in reverse near..far { @paint_meter(pen, camera, meter, route) }
  camera.stand(pen, pose.across, wire_height, pose.depth, () => {
    if @flight?.outcome() is none { cup.quadrant(pen, Handling(@coins).spill_angle()) }
    cup.paint(pen, pose.angle, @coins)
  })

  pen.placed((44.0, 44.0), 0.85, 0.0, () => people.cameo(pen, people.looks_of(@packet), @mood()))
}

fn Scene.paint_meter(self, pen: Pen, camera: Camera, meter: Int, route: [Side]) {
  for fixture in @course.fixtures {
    if is_in(meter, fixture.depth) { @paint_fixture(pen, camera, fixture) }
  }

  if is_in(meter, @course.length()) { @paint_customer(pen, camera) }
  if F64(meter) < @course.length() { wires.stretch(pen, camera, @course, meter, route) }
  for bay in 0..@course.bays.size {
    if not is_in(meter, fork_depth(bay)) { continue }
    pen.faded(opacity_at(camera, fork_depth(bay)), () => {
      wires.signal(pen, camera, bay, route.get(bay))
    })
  }

  for ghost in @ghosts {
    if is_in(meter, ghost.flight.pose_at(@tick).depth) { @paint_ghost(pen, camera, ghost) }
  }

  if meter % room.section_length == 0 {
    room.section(pen, camera, meter, F64(meter) < @course.length() - 8.0)
    room.haze(pen, camera, F64(meter))
  }
}

fn is_in(meter: Int, depth: F64) -> Bool { F64(meter) < depth <= F64(meter + 1) }

// What the cup has passed fades away, so that it doesn't block the view.
fn opacity_at(camera: Camera, depth: F64) -> F64 { 1.0 + camera.lead_of(depth) / 3.5 }

// A ghost is faint while it's beside the cup, so that it's clear which lean is the player's.
fn Scene.paint_ghost(self, pen: Pen, camera: Camera, ghost: Ghost) {
  pose = @pose_of(ghost.flight)
  pen.faded((0.3 + camera.lead_of(pose.depth) / 8.0).clamp(0.0, 0.75), () => {
    camera.stand(pen, pose.across, wire_height, pose.depth, () => {
      cup.ghost(pen, pose.angle, ghost.label, ghost.color)
    })
  })
}

// She's drawn larger than life, so that her face can be read.
fn Scene.paint_customer(self, pen: Pen, camera: Camera) {
  camera.stand(pen, -2.3, 0.0, @course.length() + 2.0, () => {
    pen.placed((0.0, 0.0), 2.0, 0.0, () => people.lady(pen, people.looks_of(@packet), @mood()))
  })

  camera.stand(pen, 0.0, wire_height, @course.length(), () => wires.buffer(pen))
}

fn Scene.paint_fixture(self, pen: Pen, camera: Camera, fixture: Fixture) {
  across = @course.across(fixture.depth, fixture.branch)
  pen.faded(opacity_at(camera, fixture.depth), () => {
    camera.stand(pen, across, wire_height, fixture.depth, () => {
      hangings.cords(pen, fixture.kind)
      hangings.paint(pen, fixture.kind, @stir_of(fixture))
    })
  })
}

fn Scene.stir_of(self, fixture: Fixture) -> F64 {
  flight = @flight else return 0.0
  touch = flight.incidents.first_where(it => touches(it, fixture)) else return 0.0
  if flight.is_stalled() and flight.track.depth - fixture.depth < 1.0 {
    return -@pose().angle / 45.0
  }

  since = max(@tick - F64(touch.tick), 0.0)
  min(since / 8.0, 1.0) * wobble(since / 2.5)
}

fn touches(incident: Incident, fixture: Fixture) -> Bool {
  incident.what is :brushed(touched) | :stalled(touched) | :rang(touched) and touched == fixture
}
