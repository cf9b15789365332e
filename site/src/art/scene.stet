// Paints one frame of the shop.
import ../rules/flight { Pose }
import ./camera { Camera }
import ./pen { Pen }
import ./room

pub fn paint(pen: Pen, width: F64, height: F64) {
  camera = Camera(width, height, Pose {})
  room.floor(pen, camera)
  for meter in reverse -4..68 {
    if meter % room.section_length == 0 {
      room.medallion(pen, camera, F64(meter))
      room.section(pen, camera, meter)
      room.haze(pen, camera, F64(meter))
    }
  }
}
