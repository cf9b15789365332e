// The rack of packets to choose a course from, with the prizes that they've won.
import browser
import widgets/tabs
import ../desk
import ../game
import ../records
import ../rules/packets { Packet }
import ../trading
import ../wire

pub view Rack() {
  // The rack takes an arrow key to mean another packet, so it can't keep the focus in a flight.
  <nav
    on.focusin={
      if wire.is_flying {
        document.element("section#stage").focus(prevent_scroll: true)
      }
    }
  >
    <tabs.Tabs
      id="packets"
      aria-label="Courses"
      items={Packet.all.map(it => some(it))}
      selected={if trading.is_open { none } else { some(desk.packet) }}
      on.select={if value is some(packet) { game.choose(packet) }}
    >
      view label(item) {
        packet = item else return
        <span>{packet.variety}</span>
        if records.prize(packet) is some(prize) {
          <b class="rosette {prize.name}" role="img" aria-label={prize.title}>"{Int(prize) + 1}"</b>
        }
      }
    </tabs.Tabs>
  </nav>
}
