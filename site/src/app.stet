// Exact Change by Wire: count out a customer's change, and swing it across the shop to her.
import widgets/dialog
import widgets/shortcuts { Command }
import widgets/tabs
import ./controls
import ./counting
import ./desk
import ./game
import ./records
import ./saves
import ./sound
import ./tab_day
import ./trading
import ./views/drawer { Drawer }
import ./views/ledger { Ledger }
import ./views/notices { Notices }
import ./views/packet { SeedPacket }
import ./views/queue { Queue }
import ./views/rack { Rack }
import ./views/shop_sign { ShopSign }
import ./views/stage { Stage }
import ./views/takings { Takings }
import ./views/tools { Tools }
import ./views/tries { Tries }
import ./wire

// Nothing else writes a stored text, so an earlier build's daybook stays as it is. Today's is in
// stored files, which package.stet leaves to saves.stet alone.
claim never uses Storage.set except [
  Storage.set_file,
  desk.remember,
  tab_day.save,
  tab_day.copy_in,
  tab_day.set_mark,
  sound.toggle,
]

// Only booking and carrying over write a try, a spill or a day that won.
claim never uses saves.add_line except [records.add_try, records.add_spill, records.carry_over]
claim never uses saves.add_win except [records.add_day]

type Shortcut = let_fly | escape

var listener = shortcuts.Listener()

const all_commands: List<Command<Shortcut>> = [
  Command { id: :let_fly, label: "Let fly", keys: "up" },
  Command { id: :let_fly, label: "Let fly", keys: "w" },
  Command { id: :escape, label: "Call the cup back, or put its receipt away", keys: "escape" },
]

// Until there's something to launch, the up arrow scrolls the page as usual.
live commands = all_commands.filter(it => it.id != :let_fly or counting.is_exact)

fn press_key(event: KeyEvent) {
  if controls.side_of(event) is some(side) and not (event.ctrl or event.alt or event.meta) {
    controls.press(:key(event.code), side)
    if wire.is_flying { event.prevent_default() }
  }

  shortcut = @listener.press(event, @commands) else return

  // A key that's still held, from the launch or from closing Help, mustn't sweep the receipt away.
  if event.repeat { return }
  match shortcut {
    :let_fly => game.let_fly()
    :escape => if wire.is_flying { game.call_back() } else { game.put_receipt_away() }
  }
}

view Page() {
  <main class="light" on.keydown={press_key(event)}>
    <header>
      <h1>"Exact Change " <i>"by Wire"</i></h1>
      <ShopSign/>
      <Rack/>
      <Tools/>
    </header>
    if tab_day.is_unreadable {
      <p class="lost-day" role="alert">"This tab’s day couldn’t be read, and has been left out."</p>
    }
    if records.has_unreadable_day {
      <p class="lost-day" role="alert">"A saved day couldn’t be read, and has been left out."</p>
    }
    <tabs.Panel id="packets" class="course">
      <div class="counter">
        if trading.is_cashing_up {
          <Ledger day={trading.today}/>
        } else {
          if trading.is_open { <Queue/> }
          <Stage><Notices/></Stage>
          <Drawer/>
        }
      </div>
      <aside>
        <SeedPacket/>
        if not trading.is_open {
          <Tries/>
        } else if not trading.is_cashing_up {
          <Takings/>
        }
      </aside>
    </tabs.Panel>
    <dialog.ConfirmDialog/>
  </main>
}
