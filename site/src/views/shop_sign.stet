// The sign that opens the shop for a day's trading, or goes back to the day.
import ../game
import ../trading

pub view ShopSign() {
  <button id="sign" aria-current={trading.is_open} on.click={game.open_day()}>
    if trading.is_open {
      "Today’s trading"
    } else if trading.today.visits.is_empty() {
      "Open for the day"
    } else {
      "Back to the day"
    }
  </button>
}
