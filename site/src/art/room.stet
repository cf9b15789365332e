// The shop itself. It's built of like sections, which are painted from the far end forward.
import ./camera { Camera, Span }
import ./inks
import ./pen { Pen }
import ./people

pub const section_length = 4
const wall = 7.0
const ceiling = 9.0
const daylight = "#f6e7c6"

pub fn floor(pen: Pen, camera: Camera) {
  seen = (camera.near_depth(), camera.far_depth())
  pen.box(0.0, 0.0, camera.width, camera.height, daylight)
  for board in -14..14 {
    across = F64(board) / 2.0
    color = if board % 2 == 0 { "#b98552" } else { "#b07b4a" }
    pen.shape(camera.level((across, across + 0.52), 0.0, seen), color)
  }

  pen.shape(camera.level((-4.3, 4.3), 0.0, seen), "#7d2f42")
  pen.shape(camera.level((-4.05, 4.05), 0.0, seen), "#c9a24e")
  pen.shape(camera.level((-3.98, 3.98), 0.0, seen), "#2c5558")
}

// The pattern that's woven in the carpet, once for each section.
pub fn medallion(pen: Pen, camera: Camera, depth: F64) {
  for (size, color) in [(1.9, "#346164"), (1.3, "#2c5558"), (0.5, "#3d6b69")] {
    corners = [(-size, 0.0), (0.0, size), (size, 0.0), (0.0, -size)]
    pen.shape(corners.map(((x, z)) => camera.point(x * 1.3, 0.0, depth + z)), color)
  }
}

pub fn section(pen: Pen, camera: Camera, start: Int, has_shoppers: Bool) {
  depth = (F64(start), F64(start + section_length) + 0.05)
  for (sign, seed) in [(-1.0, start * 50), (1.0, start * 50 + 101)] {
    side_wall(pen, camera, sign * wall, depth)
    shelves(pen, camera, sign * wall, depth.0, seed)
    bunting(pen, camera, sign * wall, depth.0)
    counter(pen, camera, sign, depth, seed)
    if has_shoppers and inks.scatter(seed, 4) == 0 {
      camera.stand(pen, sign * 4.6, 0.0, depth.0, () => people.lady(pen, seed + 7, 0.5))
    }
  }
}

fn side_wall(pen: Pen, camera: Camera, across: F64, depth: Span) {
  pen.shape(camera.side(across, (0.0, ceiling), depth), "#a9bd9b")
  pen.shape(camera.side(across, (0.0, 4.9), depth), "#4d281e")
  pen.shape(camera.side(across, (4.7, 4.95), depth), inks.brass)
  for pane in [0.8, 2.1] {
    pen.shape(camera.side(across, (5.95, 7.8), (depth.0 + pane, depth.0 + pane + 1.1)), "#fdf6df")
  }
}

fn shelves(pen: Pen, camera: Camera, across: F64, start: F64, seed: Int) {
  // Far off, a bolt is too thin for its shaded edge to show.
  is_distant = camera.lead_of(start) > 26.0
  for shelf in 0..4 {
    for bolt in 0..5 {
      (up, depth) = (1.0 + F64(shelf) * 0.92, start + 0.3 + F64(bolt) * 0.7)
      color = inks.pick(inks.cloths, seed + shelf * 5 + bolt)
      pen.shape(camera.side(across, (up, up + 0.74), (depth, depth + 0.6)), color)
      if is_distant { continue }
      pen.shape(camera.side(across, (up, up + 0.74), (depth + 0.38, depth + 0.6)), "#0002")
    }
  }
}

fn counter(pen: Pen, camera: Camera, sign: F64, depth: Span, seed: Int) {
  (front, back) = (sign * 5.0, sign * 6.1)
  pen.shape(camera.side(front, (0.0, 1.1), depth), inks.mahogany)
  pen.shape(camera.side(front, (0.2, 0.9), (depth.0 + 0.3, depth.1 - 0.3)), "#582b1f")
  pen.shape(camera.level((front, back), 1.1, depth), "#96552f")

  // A length of cloth has been unrolled over the edge.
  cloth = (depth.0 + 1.6, depth.0 + 2.8)
  color = inks.pick(inks.cloths, seed + 30)
  pen.shape(camera.level((front, back), 1.1, cloth), color)
  pen.shape(camera.side(front, (0.4, 1.1), cloth), color)
  pen.shape(camera.side(front, (0.4, 1.1), cloth), "#0002")
}

fn bunting(pen: Pen, camera: Camera, across: F64, start: F64) {
  for flag in 0..5 {
    depth = start + F64(flag) * 0.8
    corners = [(5.75, 0.0), (5.75, 0.8), (5.1, 0.4)]
    pen.shape(
      corners.map(((up, along)) => camera.point(across, up, depth + along)),
      inks.petals[flag],
    )
  }
}

pub fn end_wall(pen: Pen, camera: Camera, depth: F64) {
  pen.shape(camera.face((-wall, wall), (0.0, ceiling), depth), "#9db390")
  pen.shape(camera.face((-wall, wall), (0.0, 1.2), depth), inks.mahogany)
  for across in [-4.2, 0.0, 4.2] {
    camera.stand(pen, across, 1.4, depth, () => {
      pen.figure("M-150 0V-220A150 150 0 0 1 150-220V0Z", "#fdf6df", outline: 10.0)
      pen.curve(
        "M-50 0V-220M50 0V-220M-150-110H150M-150-220H150M-106-326L0-220L106-326M0-220V-370",
        inks.mahogany,
        5.0,
      )
    })
  }

  camera.stand(pen, 0.0, 5.9, depth, () => {
    pen.figure("M-420-45H420V45H-420Z", inks.stem, outline: 5.0)
    pen.write("TIPPET & DAUGHTERS", (0.0, 4.0), 62.0, inks.gleam)
  })
}

// Veils all that's beyond this depth. The veils pile up, so the far end melts into daylight.
pub fn haze(pen: Pen, camera: Camera, depth: F64) {
  thickness = (max(camera.lead_of(depth), 0.0) / 64.0).powi(7)
  pen.faded(thickness, () => pen.shape(camera.face((-wall, wall), (0.0, ceiling), depth), daylight))
}
