// Which way the player is leaning, by keys or by fingers.
import browser
import ./rules/course { Side }

// What's holding a lean: a key by its code, or a pointer by its id.
pub type Holder = key(Text) | pointer(Int)

var held: List<(Holder, Side)> = []

// The latest press wins, so that rolling from one key to the other has no dead moment.
pub live lean: Side? = @held.last().map(press => press.1)

pub fn press(holder: Holder, side: Side) {
  if not @held.any(it => it.0 == holder) { @held.push((holder, side)) }
}

// Moves a press that's being held to this side.
pub fn slide(holder: Holder, side: Side) {
  if @held.find_where(it => it.0 == holder) is some(index) { @held[index].1 = side }
}

fn release(holder: Holder) { @held.retain(it => it.0 != holder) }

// A key leans by what's marked on it, but is held by its code, which Shift can't change.
pub fn side_of(event: KeyEvent) -> Side? { side_of_key(event.key) }

table side_of_key(key: Str) -> Side? {
  "ArrowLeft" or "a" or "A"  => :left
  "ArrowRight" or "d" or "D" => :right
  else                       => none
}

// The window hears a release wherever it happens, even once the shop has gone.
task release_when_let_go {
  window.on_pointerup(event => release(:pointer(event.pointer_id)), capture: true)
  window.on_pointercancel(event => release(:pointer(event.pointer_id)), capture: true)

  // While another of the mouse's buttons is down, the main one's release is only a move.
  window.on_pointermove(event => {
    if event.buttons % 2 == 0 { release(:pointer(event.pointer_id)) }
  }, capture: true)

  window.on_keyup(event => {
    release(:key(event.code))

    // A Mac doesn't report the keys that were let go while Command was down.
    if event.key == "Meta" { @held.retain(it => it.0 is :pointer(_)) }
  }, capture: true)
}

// What's let go in another window or on another page is never reported.
task release_on_leaving {
  loop {
    await Window.wait_for(["blur", "pagehide"])
    @held = []
  }
}

// Nor is what's let go while the browser's menu is open.
task release_on_menu {
  loop {
    request = await window.next_contextmenu()
    if not request.default_prevented { @held = [] }
  }
}
