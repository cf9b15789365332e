// The view down the shop. A finger or the mouse leans the cup by holding either half of it.
import browser
import ../art/pen
import ../controls
import ../picture
import ../rules/course { Side }
import ../wire

// More pixels than this cost frames, and don't look any sharper.
const most_pixels_across = 1800.0

pub view Stage(children: view()) {
  var size = (0.0, 0.0)

  fn measure(canvas: HTMLCanvasElement) {
    ResizeObserver(_ => @size = (F64(canvas.client_width), F64(canvas.client_height)))
      .observe(canvas)
  }

  task paint {
    run while @size.0 > 0.0
    restart on picture.now, @size, pen.restarts

    canvas = document.element("canvas#shop")
    (width, height) = @size
    fit(canvas, width, height)
    if pen.on_blank(canvas, width) is some(ink) { picture.now.paint(ink, width, height) }
  }

  <section id="stage" aria-label="The shop" tabindex="-1">
    <canvas
      id="shop"
      class.flying={wire.is_flying}
      role="img"
      aria-label="The cup on its wire"
      on.mount={measure(element)}
      on.pointerdown={
        if event.button == 0 { controls.press(:pointer(event.id), half_under(event)) }
      }
      on.pointermove={controls.slide(:pointer(event.id), half_under(event))}
      on.contextmenu={if wire.is_flying { event.prevent_default() }}
    ></canvas>
    children()
  </section>
}

fn half_under(event: PointerEvent) -> Side {
  if event.x < event.width / 2.0 { :left } else { :right }
}

fn fit(canvas: HTMLCanvasElement, width: F64, height: F64) {
  density = min(window.device_pixel_ratio, most_pixels_across / width)
  across = (width * density).to_int_clamped(1, 4096)
  down = (height * density).to_int_clamped(1, 4096)
  if canvas.width != across { canvas.width = across }
  if canvas.height != down { canvas.height = down }
}
