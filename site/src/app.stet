// Exact Change by Wire: count out a customer's change, and swing it across the shop to her.
import widgets/dialog
import widgets/tabs
import ./desk
import ./keyboard
import ./records
import ./saves
import ./sound
import ./tab_day
import ./trading
import ./views/drawer { Drawer }
import ./views/ledger { Ledger }
import ./views/notices { Notices }
import ./views/packet { SeedPacket }
import ./views/queue { Queue }
import ./views/rack { Rack }
import ./views/shop_sign { ShopSign }
import ./views/stage { Stage }
import ./views/takings { Takings }
import ./views/tools { Tools }
import ./views/tries { Tries }

// Nothing else writes a stored text, so an earlier build's daybook stays as it is. Today's is in
// stored files, which package.stet leaves to saves.stet alone.
claim never uses Storage.set except [
  Storage.set_file,
  desk.remember,
  tab_day.save,
  tab_day.copy_in,
  tab_day.set_mark,
  sound.toggle,
]

// Only booking and carrying over write a try, a spill or a day that won.
claim never uses saves.add_line except [records.add_try, records.add_spill, records.carry_over]
claim never uses saves.add_win except [records.add_day]

view Page() {
  <main class="light" on.keydown={keyboard.press(event)}>
    <header>
      <h1>"Exact Change " <i>"by Wire"</i></h1>
      <ShopSign/>
      <Rack/>
      <Tools/>
    </header>
    if tab_day.is_unreadable {
      <p class="lost-day" role="alert">"This tab’s day couldn’t be read, and has been left out."</p>
    }
    if records.has_unreadable_day {
      <p class="lost-day" role="alert">"A saved day couldn’t be read, and has been left out."</p>
    }
    <tabs.Panel id="packets" class="course">
      <div class="counter">
        if trading.is_cashing_up {
          <Ledger day={trading.today}/>
        } else {
          if trading.is_open { <Queue/> }
          <Stage><Notices/></Stage>
          <Drawer/>
        }
      </div>
      <aside>
        <SeedPacket/>
        if not trading.is_open {
          <Tries/>
        } else if not trading.is_cashing_up {
          <Takings/>
        }
      </aside>
    </tabs.Panel>
    <dialog.ConfirmDialog/>
  </main>
}
