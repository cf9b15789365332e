// The view from behind the cup and above it. The camera never turns or rolls, so the shop's left is
// always the screen's left. Places are in meters: `across` from the shop's middle, and `up` from
// its floor.
import ../rules/flight { Pose }
import ./pen { Pen, Point }

pub const wire_height = 3.0
const eye_height = 7.0
const distance_behind = 9.5

// Nothing is drawn that's nearer or further than these.
const nearest = 2.5
const furthest = 76.0

pub type Camera { pub readonly width: F64, pub readonly height: F64, across: F64, depth: F64 }

pub fn Camera.new(width: F64, height: F64, cup: Pose) -> Camera {
  Camera { width, height, across: cup.across * 0.8, depth: cup.depth - distance_behind }
}

pub fn Camera.near_depth(self) -> F64 { @depth + nearest }
pub fn Camera.far_depth(self) -> F64 { @depth + furthest }

// How far ahead of the cup something is.
pub fn Camera.lead_of(self, depth: F64) -> F64 { depth - @depth - distance_behind }

// How many pixels a meter takes at this depth.
pub fn Camera.scale(self, depth: F64) -> F64 { 1.6 * @height / max(depth - @depth, nearest) }

pub fn Camera.point(self, across: F64, up: F64, depth: F64) -> Point {
  scale = @scale(depth)
  (@width / 2.0 + (across - @across) * scale, (eye_height - up) * scale - @height * 0.04)
}

// Draws a cut-out that faces the camera, as in a toy theater. `draw` works in centimeters.
pub fn Camera.stand(self, pen: Pen, across: F64, up: F64, depth: F64, draw: fn()) {
  pen.placed(@point(across, up, depth), @scale(depth) / 100.0, 0.0, draw)
}

pub type Span = (F64, F64)

// The corners of a level rectangle, such as a counter's top.
pub fn Camera.level(self, across: Span, up: F64, depth: Span) -> List<Point> {
  [
    @point(across.0, up, depth.0), @point(across.1, up, depth.0),
    @point(across.1, up, depth.1), @point(across.0, up, depth.1),
  ]
}

// The corners of an upright rectangle that runs along the shop, such as a side wall.
pub fn Camera.side(self, across: F64, up: Span, depth: Span) -> List<Point> {
  [
    @point(across, up.0, depth.0), @point(across, up.1, depth.0),
    @point(across, up.1, depth.1), @point(across, up.0, depth.1),
  ]
}

// The corners of a rectangle that faces the camera.
pub fn Camera.face(self, across: Span, up: Span, depth: F64) -> List<Point> {
  [
    @point(across.0, up.0, depth), @point(across.1, up.0, depth),
    @point(across.1, up.1, depth), @point(across.0, up.1, depth),
  ]
}
