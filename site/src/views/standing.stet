// How a day compares with the best one.
import ../rules/best_day
import ../rules/day { Day }
import ../rules/order { stopwatch }

pub view Standing(today: Day, best: Day) {
  lag = best_day.lag(today, best)

  <p id="standing" class.behind={lag > 0}>
    if lag == 0 {
      "Level with the best day."
    } else {
      <b>{stopwatch(lag.abs())}</b>
      if lag > 0 { " behind the best day." } else { " ahead of the best day." }
    }
  </p>
}
