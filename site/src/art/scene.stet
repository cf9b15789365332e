// Paints one frame of the shop, from its far end forward.
import ../rules/course { Course, Fixture, Side, fork_depth }
import ../rules/flight { Flight, Pose }
import ../rules/handling { Handling }
import ../rules/money { Coin }
import ../rules/packets { Packet }
import ./camera { Camera, wire_height }
import ./cup
import ./hangings
import ./pen { Pen }
import ./room
import ./wires

pub data Scene { packet: Packet, course: Course, coins: List<Coin> }

pub fn Scene.paint(self, pen: Pen, width: F64, height: F64) {
  pose = Pose {}
  camera = Camera(width, height, pose)
  near = camera.near_depth().ceil().to_int_clamped()
  far = camera.far_depth().to_int_clamped()

  room.floor(pen, camera)
  for meter in near..far {
    if meter % room.section_length == 0 { room.medallion(pen, camera, F64(meter)) }
  }

  for meter in reverse near..far { @paint_meter(pen, camera, meter) }
  camera.stand(pen, pose.across, wire_height, pose.depth, () => {
    cup.quadrant(pen, Handling(@coins).spill_angle())
    cup.paint(pen, pose.angle, @coins)
  })
}

fn Scene.paint_meter(self, pen: Pen, camera: Camera, meter: Int) {
  for fixture in @course.fixtures {
    if is_in(meter, fixture.depth) { @paint_fixture(pen, camera, fixture) }
  }

  wires.stretch(pen, camera, @course, meter, [])
  for bay in 0..@course.bays.size {
    if is_in(meter, fork_depth(bay)) { wires.signal(pen, camera, bay, none) }
  }

  if meter % room.section_length == 0 {
    room.section(pen, camera, meter)
    room.haze(pen, camera, F64(meter))
  }
}

fn is_in(meter: Int, depth: F64) -> Bool { F64(meter) < depth <= F64(meter + 1) }

fn Scene.paint_fixture(self, pen: Pen, camera: Camera, fixture: Fixture) {
  across = @course.across(fixture.depth, fixture.branch)
  camera.stand(pen, across, wire_height, fixture.depth, () => {
    hangings.cords(pen, fixture.kind)
    hangings.paint(pen, fixture.kind, 0.0)
  })
}
