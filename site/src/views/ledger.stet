// The ledger that a day ends with.
import fields
import extra/data_table { column }
import ../game
import ../records
import ../rules/day { Day, Visit, first_prize_ticks, pardon_ticks, second_prize_ticks, trip_ticks }
import ../rules/flight { Outcome }
import ../rules/money { describe, price, worth }
import ../rules/order { stopwatch }
import ./queue { ending }
import ./standing { Standing }
import ./takings { Balance }

data Row { customer: Text, coins: Text, spilled: Int, outcome: Outcome?, ticks: Int }
Row is fields.Fields

pub view Ledger(day: Day) {
  live rows = day.visits.map(it => Row {
    customer: it.packet.customer,
    coins: describe(it.coins),
    spilled: worth(it.spilled),
    outcome: it.outcome,
    ticks: it.time(),
  })

  live columns = [
    column("customer", "Customer", sortable: false, cell_class: "wrap"),
    column("coins", "Coins", sortable: false, cell_class: "wrap"),
    column("outcome", "Ending", sortable: false, cell_class: "wrap"),
    column("ticks", "Time", sortable: false, numeric: true),
  ]
  live table = data_table.table(@rows, row => row.customer, @columns)

  <section id="ledger" aria-label="The ledger" tabindex="-1" autofocus>
    <p class="banner">"Tippet & Daughters"</p>
    <h2>"Cashing up"</h2>
    <Result day={day}/>
    <data_table.Table table={@table} label="The day’s customers" cards={false}>
      view cell(row, field) { <Cell row={row} field={field}/> }
    </data_table.Table>
    <div class="foot">
      <div>
        <h3>"Trips to the safe"</h3>
        <Trips day={day}/>
        if day.pardoned is some(fumble) { <Pardon fumble={fumble}/> }
      </div>
      <div>
        <h3>"The money"</h3>
        <Balance books={day.books}/>
      </div>
    </div>
  </section>
}

view Cell(row: Row, field: Str) {
  match field {
    "customer" => <b>{row.customer}</b>
    "coins" => {
      "{row.coins}"
      if row.spilled > 0 { " " <i class="failed">"({price(row.spilled)} spilled)"</i> }
    }
    "outcome" => <i class.failed={row.outcome != :delivered}>{ending(row.outcome)}</i>
    else => "{stopwatch(row.ticks)}"
  }
}

view Trips(day: Day) {
  <ul id="trips">
    for index, visit in day.trips() key index {
      <li>
        <span>"{visit.packet.customer}: {describe(visit.fetched)}"</span>
        " "
        <span class="time">{stopwatch(trip_ticks)}</span>
      </li>
    }
    if day.trips().is_empty() { <li>"Nobody went to the safe."</li> }
  </ul>
}

view Pardon(fumble: Visit) {
  <h3>"Pardon begged"</h3>
  <ul id="begged">
    <li>
      <span>
        {fumble.packet.customer}
        if not fumble.spilled.is_empty() {
          " " <i class="failed">"({price(worth(fumble.spilled))} spilled)"</i>
        }
      </span>
      " "
      <span class="time">{stopwatch(pardon_ticks)}</span>
    </li>
  </ul>
}

view Result(day: Day) {
  <div class="result">
    if day.prize() is some(prize) { <b class="rosette {prize.name}">{prize.title}</b> }
    <div class="words">
      <p id="day-time">"The day took " <b>{stopwatch(day.time())}</b> "."</p>
      if records.best == day {
        <p class="best">"It’s the best day yet."</p>
      } else if records.best is some(best) {
        <Standing today={day} best={best}/>
      }
      <p class="terms">
        if day.prize() is none {
          "No prize: that takes all six delivered."
        } else {
          "First prize is for {stopwatch(first_prize_ticks)} or less, and second for {stopwatch(second_prize_ticks)}."
        }
      </p>
    </div>
    <button class="primary" on.click={game.start_fresh_day()}>"Start a fresh day"</button>
  </div>
}
