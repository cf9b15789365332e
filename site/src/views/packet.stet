// The seed packet that the course is printed on.
import browser
import ../art/arch
import ../art/pen
import ../game
import ../records
import ../rules/course { Course }
import ../rules/money { price }

pub view SeedPacket() {
  <section class="packet" aria-label="The seed packet"><Front key={game.packet}/></section>
}

view Front() {
  task move_beads {
    restart on game.picture

    await next_draw()
    canvas = document.element("canvas#beads")
    if pen.on_blank(canvas, arch.width) is some(ink) { arch.beads(ink, game.picture) }
  }

  <div class="face" id="front">
    <p class="banner">"Tippet’s Tested Sweet Peas"</p>
    <h2>"‘{game.packet.variety}’"</h2>
    <div class="plate">
      <canvas
        width="750"
        height="840"
        role="img"
        aria-label="The course, as sweet peas on an arch"
        on.mount={
          if pen.on_blank(element, arch.width) is some(ink) { arch.paint(ink, game.packet) }
        }
      ></canvas>
      <canvas id="beads" width="600" height="672" aria-hidden="true"></canvas>
      <b class="price">{price(game.sale.change())}</b>
      if records.prize(game.packet) is some(prize) {
        <b class="rosette {prize.name}">{prize.title}</b>
      }
    </div>
    <p class="contents">{contents(game.sale.course)}</p>
  </div>
}

fn contents(wires: Course) -> Text {
  counts = [
    (wires.bays.size, "fork"),
    (wires.fixtures.count(it => it.kind == :muslin), "muslin"),
    (wires.fixtures.count(it => it.kind == :sleeve), "sleeve"),
    (wires.fixtures.count(it => it.kind is :bell(_)), "bell"),
  ]
  counts.filter(it => it.0 > 0).map(((count, noun)) => count.with_noun(noun, "{noun}s")).join(" · ")
}
