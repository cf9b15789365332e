// A receipt comes up under a steering thumb, and takes the focus from keys that are still held.
// This keeps such stray presses from it.
import browser

const reading_time = 1s

// These press a button that has the focus, or choose another packet from the rack.
const pressing_keys: List<Text> = ["Enter", " ", "ArrowLeft", "ArrowRight", "Home", "End"]

pub helper guard() {
  pub var is_ready = false

  // The pointers that have gone down since it was ready, and whether the latest to go down or up is
  // one of them. A click follows that at once.
  var timely = Set<Int>()
  var is_timely = false

  pub fn watch(receipt: HTMLElement) {
    // A finger that went down on the shop still clicks whatever is under it as it lifts.
    window.on_pointerdown(press => {
      if @is_ready { @timely.add(press.pointer_id) }
      @is_timely = @timely.has(press.pointer_id)
    })

    window.on_pointerup(press => @is_timely = @timely.has(press.pointer_id))

    // A key's click has no count. A mousedown would move the focus, and so change what Enter does.
    receipt.on_click(click => if click.detail > 0 and not @is_timely { drop(click) }, capture: true)
    receipt.on_mousedown(press => if not @is_timely { drop(press) })

    window.on_keydown(key => if is_pressing_again(key) { drop(key) }, capture: true)

    await sleep(reading_time)
    @is_ready = true
  }
}

fn is_pressing_again(press: KeyboardEvent) -> Bool {
  press.repeat
    and pressing_keys.has(press.key)
    and press.target?.as<HTMLButtonElement>() is not none
}

fn drop(event: Event) {
  event.prevent_default()
  event.stop_propagation()
}
