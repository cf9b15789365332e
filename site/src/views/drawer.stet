// The till's drawer, where the change is counted into the cup.
import ../counting
import ../desk
import ../game
import ../rules/handling { Handling }
import ../rules/money { Coin, price, worth }
import ../trading
import ../wire

pub view Drawer() {
  <fieldset class="drawer" aria-label="The till" disabled={wire.is_flying or trading.is_till_shut}>
    <div class="counting">
      <ul>
        for coin in Coin.all { <Compartment coin={coin}/> }
      </ul>
      <div class="helps">
        <button on.click={counting.make_up(:copper)}>"Make up in coppers"</button>
        <button on.click={counting.make_up(:silver)}>"Make up in silver"</button>
        <button on.click={counting.ask_cashier()}>"Ask Miss Tippet"</button>
        <button disabled={counting.coins.is_empty()} on.click={counting.empty_cup()}>
          "Empty the cup"
        </button>
      </div>
    </div>
    <div class="launcher">
      <p id="tally" role="status">
        if trading.is_till_shut {
          "The till is shut"
        } else {
          {tally(worth(counting.coins), desk.sale.change())}
        }
      </p>
      <Gauges cup={Handling(counting.coins)}/>
      <button
        class="primary"
        aria-label="Let fly"
        disabled={not counting.is_exact}
        on.click={game.let_fly()}
      >
        "Let fly" <kbd>"↑"</kbd>
      </button>
    </div>
  </fieldset>
}

fn tally(counted: Int, due: Int) -> Text {
  if counted == 0 { return "Count {price(due)} into the cup" }
  if counted == due { return "{price(due)} exactly" }
  gap = price((due - counted).abs())
  if counted < due {
    "{price(counted)}, with {gap} to go"
  } else {
    "{price(counted)} is {gap} too much"
  }
}

view Compartment(coin: Coin) {
  live (in_cup, in_till) = (counting.in_cup.stock(coin), counting.in_till.stock(coin))

  <li>
    <button
      class="coin {coin.name}"
      class.silver={coin.is_silver}
      aria-label="Add a {coin.name}"
      disabled={@in_till == 0}
      on.click={counting.add_coin(coin)}
    >
      {price(coin.farthings)}
    </button>
    <small>"{@in_till} left"</small>
    <button
      class="put-back"
      aria-label="Put back a {coin.name}"
      disabled={@in_cup == 0}
      on.click={counting.put_back(coin)}
    >
      <b>"{@in_cup}"</b> <span>" picked"</span> " −"
    </button>
  </li>
}

view Gauges(cup: Handling) {
  <div class="gauges">
    <label>"Pace" <meter min="4.5" max="7.8" value={cup.pace()}></meter></label>
    <label>"Response" <meter min="1.5" max="6.7" value={cup.quickness()}></meter></label>
    <label>"Barge" <meter value={cup.through_muslin()}></meter></label>
  </div>
  <p id="handling">
    "{cup.grams.to_fixed(1)} g · spills at {cup.spill_angle().to_fixed(0)}° · "
    if cup.stalls_in_sleeves() { "stalls in sleeves" } else { "clears sleeves" }
  </p>
}
