// What each key does, and which presses don't count.
import browser
import widgets/shortcuts { Command }
import ./controls
import ./counting
import ./game
import ./wire

type Shortcut = let_fly | escape

var listener = shortcuts.Listener()

const all_commands: List<Command<Shortcut>> = [
  Command { id: :let_fly, label: "Let fly", keys: "up" },
  Command { id: :let_fly, label: "Let fly", keys: "w" },
  Command { id: :escape, label: "Call the cup back, or put its receipt away", keys: "escape" },
]

// Until there's something to launch, the up arrow scrolls the page as usual.
live commands = all_commands.filter(it => it.id != :let_fly or counting.is_exact)

pub fn press(event: KeyEvent) {
  if controls.side_of(event) is some(side) and not (event.ctrl or event.alt or event.meta) {
    controls.press(:key(event.code), side)
    if wire.is_flying { event.prevent_default() }
  }

  shortcut = fresh_shortcut(event) else return
  match shortcut {
    :let_fly => game.let_fly()
    :escape => if wire.is_flying { game.call_back() } else { game.put_receipt_away() }
  }
}

// A key may still be held from steering, from the launch or from closing Help. While it's only
// repeating, it's no shortcut, and nor can it press a button while a receipt is showing.

fn fresh_shortcut(event: KeyEvent) -> Shortcut? {
  shortcut = try @listener.press(event, @commands)
  if event.repeat { none } else { shortcut }
}

// These press a button that has the focus, or choose another packet from the rack.
const pressing_keys: List<Text> = ["Enter", " ", "ArrowLeft", "ArrowRight", "Home", "End"]

task keep_repeats_from_buttons {
  window.on_keydown(event => {
    is_on_button = event.target?.as<HTMLButtonElement>() is not none
    if event.repeat and wire.has_receipt and is_on_button and pressing_keys.has(event.key) {
      event.prevent_default()
      event.stop_propagation()
    }
  }, capture: true)
}
