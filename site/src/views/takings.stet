// Where the day's money is, which stands in for the list of tries while a day is in hand.
import widgets/dialog
import ../counting
import ../game
import ../records
import ../rules/books { Books, float }
import ../rules/money { price }
import ../rules/till { Till }
import ../trading
import ../wire
import ./tries { Floor, Unreadable }

pub view Takings() {
  <section id="takings">
    <div class="heading">
      <h2>"The day’s money"</h2>
      <button
        disabled={wire.is_flying or trading.today.is_fresh()}
        on.click={ask_to_start_afresh()}
      >
        "Start a fresh day"
      </button>
    </div>
    <Unreadable/>
    <Balance books={counting.day_books}/>
    if not records.is_loading { <Floor/> }
  </section>
}

action ask_to_start_afresh() {
  skip if running

  is_agreed = trading.today.is_over()
    or await dialog.confirm(
      "Start a fresh day?",
      detail: "This one isn’t finished, and will be discarded. Its spills stay on the floor.",
      accept: "Discard this day",
      decline: "Keep trading",
      is_destructive: true,
    )
  if is_agreed { game.start_fresh_day() }
}

pub view Balance(books: Books) {
  <div class="balance">
    <Column sums={[("Float", float), ("From the safe", books.from_safe)]}/>
    <Column
      sums={[
        ("In the till", books.till),
        ("In the cup", books.cup),
        ("With customers", books.with_customers),
        ("Spilled", books.spilled),
      ]}
    />
  </div>
}

view Column(sums: [(Str, Till)]) {
  <dl>
    for index, sum in sums key index {
      <div><dt>{sum.0}</dt><dd>{price(sum.1.worth())}</dd></div>
    }
    <div class="total"><dt>"In all"</dt><dd>{price(sums.sum(it => it.1.worth()))}</dd></div>
  </dl>
}
