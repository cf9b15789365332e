// The seed packet that the course is printed on.
import browser
import ../art/arch
import ../art/pen
import ../art/seedlings
import ../desk
import ../ghosts
import ../picture
import ../records
import ../rules/advice
import ../rules/course { Course }
import ../rules/money { price }
import ../rules/order { stopwatch }
import ../rules/packets { Prize }
import ../trading
import ../wire

pub view SeedPacket() {
  var shows_back = false

  // The front is the map, so it's up for a flight, and the advice comes round when that ends.
  task turn {
    restart on wire.is_flying, desk.packet, trading.is_open, trading.is_till_shut

    @shows_back = wire.has_receipt
  }

  <section class="packet" aria-label="The seed packet">
    if @shows_back { <Back/> } else { <Front key={desk.packet}/> }
    <button class="turn" on.click={@shows_back = not @shows_back}>"Turn over"</button>
  </section>
}

view Front() {
  task move_beads {
    restart on picture.now, pen.restarts

    await next_draw()
    canvas = document.element("canvas#beads")
    if pen.on_blank(canvas, arch.width) is some(ink) { arch.beads(ink, picture.now) }
  }

  <div class="face" id="front">
    <p class="banner">"Tippet’s Tested Sweet Peas"</p>
    <h2>"‘{desk.packet.variety}’"</h2>
    <div class="plate">
      <canvas
        key={pen.restarts}
        width="750"
        height="840"
        role="img"
        aria-label="The course, as sweet peas on an arch"
        on.mount={
          if pen.on_blank(element, arch.width) is some(ink) { arch.paint(ink, desk.packet) }
        }
      ></canvas>
      <canvas id="beads" width="600" height="672" aria-hidden="true"></canvas>
      <b class="price">{price(desk.sale.change())}</b>
      if records.prize(desk.packet) is some(prize) {
        <b class="rosette {prize.name}">{prize.title}</b>
      }
    </div>
    <p class="contents">{contents(desk.sale.course)}</p>
  </div>
}

fn contents(wires: Course) -> Text {
  counts = [
    (wires.bays.size, "fork"),
    (wires.fixtures.count(it => it.kind == :muslin), "muslin"),
    (wires.fixtures.count(it => it.kind == :sleeve), "sleeve"),
    (wires.fixtures.count(it => it.kind is :bell(_)), "bell"),
  ]
  counts.filter(it => it.0 > 0).map(((count, noun)) => count.with_noun(noun, "{noun}s")).join(" · ")
}

view Back() {
  task plot {
    restart on ghosts.replays, pen.restarts

    await next_draw()
    canvas = document.element("canvas#swings")
    if pen.on_blank(canvas, seedlings.width) is some(ink) { seedlings.paint(ink, ghosts.replays) }
  }

  <div class="face" id="back">
    <h2 class="banner">"Directions for growing"</h2>
    <canvas
      id="swings"
      width="750"
      height="525"
      role="img"
      aria-label="Each try’s swings, as a stem up a cane"
    ></canvas>
    <p class="legend">
      "Your swings. Leaves are forks, flowers are bells, and coins spill past the red dashes."
    </p>
    <ul>
      if ghosts.advised is some((cup, hers)) {
        for tip in advice.after(cup, hers) {
          <li><b>{tip.heading}</b> " {tip.body}"</li>
        }
      } else {
        <li><b>"Not yet sown."</b> " Finish a flight, and it will be plotted here."</li>
      }
    </ul>
    <p class="prizes">
      for prize in Prize.all {
        <span><b>{prize.title}</b> " {stopwatch(desk.packet.time_for(prize))}"</span>
      }
    </p>
  </div>
}
