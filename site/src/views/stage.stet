// The view down the shop.
import browser
import ../art/pen
import ../art/scene { Scene }
import ../rules/packets { Packet }

// More pixels than this cost frames, and don't look any sharper.
const most_pixels_across = 1800.0

fn animate(canvas: HTMLCanvasElement) {
  loop {
    (width, height) = (F64(canvas.client_width), F64(canvas.client_height))
    if width > 0.0 {
      fit(canvas, width, height)
      if pen.on_blank(canvas, width) is some(ink) {
        packet = Packet.ribbon
        Scene { packet, course: packet.order().course, coins: packet.plan().coins }.paint(
          ink, width, height,
        )
      }
    }

    _ = await Window.next_frame()
  }
}

fn fit(canvas: HTMLCanvasElement, width: F64, height: F64) {
  density = min(window.device_pixel_ratio, most_pixels_across / width)
  (across, down) =
    ((width * density).to_int_clamped(1, 4096), (height * density).to_int_clamped(1, 4096))
  if canvas.width != across { canvas.width = across }
  if canvas.height != down { canvas.height = down }
}

pub view Stage() {
  <section id="stage" aria-label="The shop">
    <canvas
      role="img"
      aria-label="The wires down the shop"
      on.mount={await animate(element)}
    ></canvas>
  </section>
}
