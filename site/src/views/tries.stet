// The earlier tries at this order, and the account of what's on its floor.
import fields
import extra/data_table { column }
import ../desk
import ../ghosts
import ../records
import ../rules/cargo { worth_on_floor }
import ../rules/flight { Outcome }
import ../rules/money { describe, price }
import ../rules/order { stopwatch }

data Row { number: Int, coins: Text, ticks: Int, outcome: Outcome }
Row is fields.Fields

pub view Tries() {
  live rows = desk.entries.tries.map(it => {
    Row { number: it.number, coins: describe(it.coins), ticks: it.ticks, outcome: it.outcome }
  })

  live columns = [
    column("number", "Try"),
    column("coins", "Coins", sortable: false, cell_class: "wrap"),
    column("ticks", "Time", cell_class: "card-top"),
  ]
  live table = data_table.table(@rows, row => "{row.number}", @columns, default_sort: "-number")

  <section id="tries">
    <h2>"Your ghosts"</h2>
    <Unreadable/>
    if records.is_loading {
      <p>"Opening the daybook…"</p>
    } else if @rows.is_empty() {
      <p>"None yet. Each try that you finish will race beside the next."</p>
    } else {
      <data_table.Table table={@table} label="Your ghosts">
        view cell(row, field) { <Cell row={row} field={field}/> }
      </data_table.Table>
    }
    if not records.is_loading { <Floor/> }
  </section>
}

view Cell(row: Row, field: Str) {
  match field {
    "number" => <b style.background-color={ghosts.color_of_try(row.number)}>"{row.number}"</b>
    "coins" => "{row.coins}"
    else => {
      "{stopwatch(row.ticks)} "
      <small class.failed={row.outcome != :delivered}>
        if desk.entries.best()?.number == row.number { "best" } else { "{row.outcome.name}" }
      </small>
    }
  }
}

pub view Unreadable() {
  if records.has_unreadable {
    <p class="failed" role="alert">
      "Something in the saved tries and spills couldn’t be read, and has been left out."
    </p>
  }
}

pub view Floor() {
  spills = desk.entries.floor

  <p id="floor">
    if spills.is_empty() {
      "Nothing is on the floor."
    } else {
      "On the floor for good: {price(worth_on_floor(spills))} ({describe(spills.map(it => it.coin))})."
    }
  </p>
}
