// What's written over the shop: the customer's patience, her bill, a prompt, and the receipt.
import browser
import ../counting
import ../desk
import ../game
import ../rules/cargo { worth_on_floor }
import ../rules/day { Day, pardon_ticks, trip_ticks }
import ../rules/flight { Flight, Outcome }
import ../rules/money { price, worth }
import ../rules/order { stopwatch, ticks_per_second }
import ../trading
import ../wire
import ./standing { Standing }
import ./strays

live prompt = if wire.is_flying and wire.cup is some(cup) { prompt_for(cup) } else { none }

pub view Notices() {
  <Patience/>
  if wire.cup is some(cup) {
    if wire.outcome is some(outcome) {
      <Receipt cup={cup} outcome={outcome}/>
    } else {
      <button class="recall" aria-label="Call back" on.click={game.call_back()}>
        "Call back" <kbd>"Esc"</kbd>
      </button>
    }
  } else {
    <Bill/>
  }
  <p id="prompt" role="status">
    if @prompt is some(words) { <span>{words}</span> }
  </p>
}

view Patience() {
  patience = Int(desk.sale.patience)
  to_spare = patience - (wire.cup?.ticks else 0)

  <div class="patience" class.overdue={to_spare < 0}>
    <b>{desk.packet.customer}</b>
    <span role="timer">
      "{stopwatch(to_spare.abs())} "
      if to_spare < 0 { "over" } else { "left" }
    </span>
    <div style.width="{max(to_spare, 0) * 100 / patience}%"></div>
  </div>
}

view Bill() {
  <div class="slip" id="bill">
    <p>"{desk.packet.customer} has paid for {desk.packet.goods}."</p>
    <dl>
      <div><dt>"Gave"</dt><dd>{price(desk.sale.paid)}</dd></div>
      <div><dt>"Spent"</dt><dd>{price(desk.sale.bill)}</dd></div>
      <div class="total"><dt>"Change"</dt><dd>{price(desk.sale.change())}</dd></div>
    </dl>
    if counting.has_asked_cashier { <p id="rival">"Follow Miss Tippet’s ghost, marked T."</p> }
    <p class="aside">
      "Count it out below (12d makes 1s), let fly, and lean with "
      <kbd>"←"</kbd>
      " and "
      <kbd>"→"</kbd> "."
    </p>
  </div>
}

fn prompt_for(cup: Flight) -> Text? {
  if cup.is_stalled() {
    return "Caught in a sleeve! Swing left and right to shake free."
  }

  if cup.is_balked { return "Stopped at the fork! Lean to choose a branch." }
  latest_spill =
    cup.incidents.last_where(it => it.what is :spilled(_) and cup.ticks - it.tick < 150)
  if latest_spill?.what is some(:spilled(spill)) { return "There goes a {spill.coin.name}!" }
  if cup.track.route.is_empty() {
    "Lean with ← and →, or hold either side of the shop."
  } else {
    none
  }
}

table verdict(outcome: Outcome) -> (Str, Str) {
  :delivered => ("Delivered", "“Right to the farthing, and so prompt.”")
  :late      => ("Late", "“I had quite given it up for lost.”")
  :short     => ("Short change", "“I can count, you know.”")
  :abandoned => ("Too late", "“I shall take my custom elsewhere.”")
}

view Receipt(cup: Flight, outcome: Outcome) {
  live guard = strays.guard()
  (heading, remark) = verdict(outcome)

  <div
    class="slip"
    id="receipt"
    class.in-day={trading.is_open}
    class.early={not @guard.is_ready}
    role="alert"
    on.mount={await @guard.watch(element)}
  >
    <h2 class.served={outcome == :delivered}>{heading}</h2>
    <p class="aside">{remark}</p>
    <dl>
      <div><dt>"In the cup"</dt><dd>{price(worth(cup.cargo.aboard))}</dd></div>
      <div><dt>"On the floor"</dt><dd>{price(worth_on_floor(cup.cargo.spills))}</dd></div>
      <div class="total"><dt>"Sent"</dt><dd>{price(worth(cup.cargo.launched))}</dd></div>
      <div><dt>"Time"</dt><dd>{stopwatch(cup.ticks)}</dd></div>
    </dl>
    if trading.is_open { <InDay/> } else { <OnItsOwn ticks={cup.ticks} outcome={outcome}/> }
  </div>
}

view OnItsOwn(ticks: Int, outcome: Outcome) {
  if outcome == :delivered and desk.packet.prize_for(ticks) is some(prize) {
    <b class="rosette {prize.name}">{prize.title}</b>
  }
  <div class="choices">
    <button on.click={game.let_fly()}>"Fly again"</button>
    if outcome == :delivered and desk.packet.next() is some(next) {
      <button class="primary" on.click={game.choose(next)}>"Next order"</button>
    }
  </div>
}

view InDay() {
  if wire.outcome is some(:short | :abandoned) and trading.today.visits.last() is some(visit) {
    <p id="forfeit">"That counts as {stopwatch(visit.time())}."</p>
  }
  if trading.day_to_beat is some(best) { <Standing today={trading.today} best={best}/> }
  if trading.day_if_pardoned is some(pardoned) { <PardonCost day={pardoned}/> }
  <div class="choices">
    if trading.day_if_pardoned is not none {
      <button aria-describedby="pardon-cost" on.click={game.beg_pardon()}>"Beg her pardon"</button>
    }
    <button class="primary" autofocus on.click={game.put_receipt_away()}>
      if trading.today.is_over() { "Cash up" } else { "Next customer" }
    </button>
  </div>
}

// Spills stay on the floor, so a pardon may leave the till in need of the safe.
view PardonCost(day: Day) {
  <p id="pardon-cost">
    "A pardon costs {pardon_ticks / ticks_per_second} seconds"
    if day.turn() is some(turn) and not turn.fetched.is_empty() {
      ", plus {trip_ticks / ticks_per_second} for a trip to the safe"
    }
    "."
  </p>
}
