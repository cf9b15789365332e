// The day's customers and its time so far, above the shop.
import browser
import ../art/pen
import ../art/people
import ../desk
import ../rules/day { Visit, trip_ticks }
import ../rules/flight { Outcome }
import ../rules/money { describe, price }
import ../rules/order { stopwatch }
import ../rules/packets { Packet }
import ../trading

pub view Queue() {
  <section id="queue" aria-label="The queue">
    <p id="clock">
      <small>"The day so far"</small>
      " "
      <b>{stopwatch(trading.time)}</b>
      " "
      <small id="pardon" class.used={trading.today.pardoned is not none}>
        if trading.today.pardoned is none { "Pardon to be had" } else { "Pardon used" }
      </small>
    </p>
    <ol>
      for packet in Packet.all {
        <Customer packet={packet} visit={trading.today.visits.get(Int(packet))}/>
      }
    </ol>
    <p id="safe" role="status">
      if not trading.fetched.is_empty() {
        coins = trading.fetched.map(it => describe(it)).join(" and then ")
        <span>
          "Miss Tippet fetched {coins} from the safe, which added {stopwatch(trading.fetched.size * trip_ticks)}."
        </span>
      }
    </p>
  </section>
}

pub table ending(outcome: Outcome?) -> Str {
  some(:delivered) => "Delivered"
  some(:late)      => "Late"
  some(:short)     => "Short"
  some(:abandoned) => "Gave up"
  none             => "Called back"
}

view Customer(packet: Packet, visit: Visit?) {
  live mood = if visit is some(served) and served.outcome != :delivered { -1.0 } else { 0.8 }

  fn paint(canvas: HTMLCanvasElement) {
    ink = pen.on_blank(canvas, 88.0) else return
    ink.placed((44.0, 44.0), 1.0, 0.0, () => people.cameo(ink, people.looks_of(packet), @mood))
  }

  <li class.gone={visit is not none} aria-current={packet == desk.packet}>
    <canvas
      key={(@mood < 0.0, pen.restarts)}
      width="108"
      height="108"
      aria-hidden="true"
      on.mount={paint(element)}
    ></canvas>
    <span>{packet.customer}</span>
    " "
    if visit is some(served) {
      <i class.failed={served.outcome != :delivered}>{ending(served.outcome)}</i>
    } else {
      <b>{price(packet.order().change())}</b>
    }
  </li>
}
