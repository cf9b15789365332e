// The sign that opens the shop for a day's trading, or goes back to the day. It shows the best day.
import ../game
import ../records
import ../rules/order { stopwatch }
import ../trading

pub view ShopSign() {
  live label = if trading.is_open {
    "Today’s trading"
  } else if trading.today.is_fresh() {
    "Open for the day"
  } else {
    "Back to the day"
  }

  <div class="sign" class.open={trading.is_open}>
    <button aria-current={trading.is_open} on.click={game.open_day()}>{@label}</button>
    if records.best is some(best) and best.prize() is some(prize) {
      <p id="best-day">
        <span>"Best day {stopwatch(best.time())}"</span> <b class="rosette {prize.name}">
          {prize.title}
        </b>
      </p>
    }
  </div>
}
