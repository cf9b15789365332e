// The few strokes that every picture here is made of.
import browser
import math { tau }
import ./inks

pub type Point = (F64, F64)

pub data Pen { context: CanvasRenderingContext2D }

// When the browser's graphics restart, its canvases come back blank. So whatever paints one has to
// do it again each time that this changes, and no stamp may be kept past that.
pub var restarts = 0

task watch_canvases {
  window.on_contextrestored(_ => count_restart(), capture: true)
}

// A stamp isn't on the page, so the window doesn't hear of it.
action watch_stamp(canvas: HTMLCanvasElement) {
  overlap if running

  _ = await canvas.next_contextrestored()
  count_restart()
}

// The canvases come back one by one, so this waits for the last.
action count_restart() {
  restart if running

  await sleep(50ms)
  watch_stamp.stop()
  @restarts += 1
}

// Clears a canvas, and returns a pen for which it's `width` units across.
pub fn on_blank(canvas: HTMLCanvasElement, width: F64) -> Pen? {
  context = try canvas.get_context("2d")
  scale = F64(canvas.width) / width
  context.set_transform(scale, 0, 0, scale, 0, 0)
  context.clear_rect(0, 0, width, F64(canvas.height) / scale)
  context.line_cap = :round
  context.line_join = :round
  Pen { context }
}

fn Pen.follow(self, points: [Point]) {
  @context.begin_path()
  for (x, y) in points { @context.line_to(x, y) }
}

fn Pen.stroke(self, color: Str, width: F64) {
  @context.stroke_style = color
  @context.line_width = width
  @context.stroke()
}

pub fn Pen.shape(self, points: [Point], color: Str) {
  @follow(points)
  @context.fill_style = color
  @context.fill()
}

pub fn Pen.line(self, points: [Point], color: Str, width: F64) {
  @follow(points)
  @stroke(color, width)
}

pub fn Pen.box(self, x: F64, y: F64, width: F64, height: F64, color: Str) {
  @context.fill_style = color
  @context.fill_rect(x, y, width, height)
}

// `outline` is the width of a line of ink round the edge.
pub fn Pen.oval(self, center: Point, wide: F64, high: F64, color: Str, outline: F64 = 0.0) {
  @context.begin_path()
  @context.ellipse(center.0, center.1, wide, high, 0, 0, tau)
  @context.fill_style = color
  @context.fill()
  if outline > 0.0 { @stroke(inks.black, outline) }
}

// Fills a shape that's written as an SVG path.
pub fn Pen.figure(self, path: Str, color: Str, outline: F64 = 0.0) {
  @context.fill_style = color
  @context.fill(Path2D(path), :nonzero)
  if outline > 0.0 { @curve(path, inks.black, outline) }
}

// Strokes a line that's written as an SVG path.
pub fn Pen.curve(self, path: Str, color: Str, width: F64) {
  @context.stroke_style = color
  @context.line_width = width
  @context.stroke(Path2D(path))
}

pub fn Pen.write(self, text: Str, center: Point, size: F64, color: Str) {
  @context.font = "bold {size}px 'Iowan Old Style', Palatino, Georgia, 'Liberation Serif', serif"
  @context.text_align = :center
  @context.text_baseline = :middle
  @context.fill_style = color
  @context.fill_text(text, center.0, center.1)
}

// Draws with the origin moved, and then scaled and turned clockwise by `degrees`.
pub fn Pen.placed(self, origin: Point, scale: F64, degrees: F64, draw: fn()) {
  @context.save()
  @context.translate(origin.0, origin.1)
  @context.scale(scale, scale)
  @context.rotate(degrees.to_radians())
  draw()
  @context.restore()
}

pub fn Pen.faded(self, opacity: F64, draw: fn()) {
  if opacity <= 0.0 { return }
  before = @context.global_alpha
  @context.global_alpha = before * min(opacity, 1.0)
  draw()
  @context.global_alpha = before
}

// A small picture that's drawn once, since stamping it is far quicker than drawing it again.
pub type Stamp { canvas: HTMLCanvasElement, width: F64, height: F64 }

const stamp_pixels_per_unit = 2

// `draw` works from the picture's center.
pub fn Stamp.new(width: Int, height: Int, draw: fn(Pen)) -> Stamp {
  canvas = document.create_element("canvas")
  canvas.width = width * stamp_pixels_per_unit
  canvas.height = height * stamp_pixels_per_unit
  if on_blank(canvas, F64(width)) is some(ink) {
    ink.placed((F64(width) / 2.0, F64(height) / 2.0), 1.0, 0.0, () => draw(ink))
  }

  watch_stamp(canvas)
  Stamp { canvas, width: F64(width), height: F64(height) }
}

pub fn Pen.stamp(self, stamp: Stamp, center: Point, scale: F64) {
  (width, height) = (stamp.width * scale, stamp.height * scale)
  @context.draw_image(stamp.canvas, center.0 - width / 2.0, center.1 - height / 2.0, width, height)
}
