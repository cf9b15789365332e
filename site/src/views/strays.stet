// A receipt comes up under a steering thumb. This keeps such stray taps and clicks from it.
import browser

const reading_time = 1s

pub helper guard() {
  pub var is_ready = false

  // The pointers that have gone down since it was ready, and whether the latest to go down or up is
  // one of them. A click follows that at once.
  var timely = Set<Int>()
  var is_timely = false

  pub fn watch(receipt: HTMLElement) {
    // A finger that went down on the shop still clicks whatever is under it as it lifts.
    window.on_pointerdown(press => {
      if @is_ready { @timely.add(press.pointer_id) }
      @is_timely = @timely.has(press.pointer_id)
    })

    window.on_pointerup(press => @is_timely = @timely.has(press.pointer_id))

    // A key's click has no count. A mousedown would move the focus, and so change what Enter does.
    receipt.on_click(click => if click.detail > 0 and not @is_timely { drop(click) }, capture: true)
    receipt.on_mousedown(press => if not @is_timely { drop(press) })

    await sleep(reading_time)
    @is_ready = true
  }
}

fn drop(event: Event) {
  event.prevent_default()
  event.stop_propagation()
}
